// What the researcher has seen of each cell, and when. The map is drawn from this, and not from the
// crater.
import ./crater { Crater, Flame, Ground }
import ./grid { Cell, cell_count }
import ./light

// Her latest sight of a cell's ground and of its flame, with the time of each.
pub data Sighting { ground: Ground?, ground_time: Size, flame: Flame, flame_time: Size }

pub type Memory { pub readonly sightings: [Sighting; cell_count], pub readonly time: Size }

// She begins with a survey of everything, which a day and a night of looking then replace.
pub fn Memory.new(crater: Crater) -> Memory {
  survey = Sighting {
    ground: none,
    ground_time: crater.time,
    flame: :absent,
    flame_time: crater.time,
  }

  var sightings = [survey; cell_count]
  for cell in 0..cell_count {
    sightings[cell] = Sighting { ..survey, ground: crater.ground(cell), flame: crater.flame(cell) }
  }

  Memory { sightings, time: crater.time }
}

// Takes in the ground of each lit cell, and the flame of each dark one.
pub fn Memory.look(edit self, crater: Crater) {
  for cell in 0..cell_count {
    @sightings[cell] = after_look(@sightings[cell], crater, cell)
  }

  @time = crater.time
}

fn after_look(before: Sighting, crater: Crater, cell: Cell) -> Sighting {
  if light.is_lit(cell, crater.time) {
    Sighting { ..before, ground: crater.ground(cell), ground_time: crater.time }
  } else {
    Sighting { ..before, flame: crater.flame(cell), flame_time: crater.time }
  }
}

pub fn Memory.is_lit(self, cell: Cell) -> Bool { light.is_lit(cell, @time) }

// How many turns ago she saw what's now hidden here: the flame if it's lit, or else the ground.
pub fn Memory.age(self, cell: Cell) -> Int {
  sighting = @sightings[cell]
  @time - if @is_lit(cell) { sighting.flame_time } else { sighting.ground_time }
}
