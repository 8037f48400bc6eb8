// What the researcher has seen of each cell, and when. The map is drawn from this, and not from the
// crater.
import ./crater { Crater, Flame, Ground }
import ./grid { Cell, cell_count }
import ./light

// Her latest sight of a cell's ground and of its flame, with the time of each.
pub data Sighting { ground: Ground?, ground_time: Size, flame: Flame, flame_time: Size }

pub type Memory { pub readonly sightings: [Sighting; cell_count], pub readonly time: Size }

// What she can see now is in her memory just as it is in the crater, with the present time.
pub spec fn Memory.is_up_to_date(self, crater: Crater) -> Bool {
  @time == crater.time and every cell in 0..cell_count {
    seen = @sightings[cell]
    if light.is_lit(cell, @time) {
      seen.ground == crater.ground(cell) and seen.ground_time == @time
    } else {
      seen.flame == crater.flame(cell) and seen.flame_time == @time
    }
  }
}

// What she can't see now is just as it was in `before`, and so is its time.
pub spec fn Memory.keeps_hidden(self, before: Memory) -> Bool {
  every cell in 0..cell_count {
    (now, then) = (@sightings[cell], before.sightings[cell])
    if light.is_lit(cell, @time) {
      now.flame == then.flame and now.flame_time == then.flame_time
    } else {
      now.ground == then.ground and now.ground_time == then.ground_time
    }
  }
}

// When she saw what's now hidden here.
spec fn Memory.hidden_time(self, cell: Cell) -> Size {
  if light.is_lit(cell, @time) { @sightings[cell].flame_time } else { @sightings[cell].ground_time }
}

// Each hidden half dates from the last turn that showed it, or else from a survey at time 0.
pub spec fn Memory.is_dated(self) -> Bool {
  every cell in 0..cell_count {
    then = @hidden_time(cell)
    then <= @time
      and light.is_steady(cell, then + 1, @time)
      and (then == 0 or light.is_lit(cell, then) != light.is_lit(cell, @time))
  }
}

// She begins with a survey of everything, which a day and a night of looking then replace.
pub fn Memory.new(crater: Crater) -> Memory {
  claim result.is_up_to_date(crater)

  survey = Sighting {
    ground: none,
    ground_time: crater.time,
    flame: :absent,
    flame_time: crater.time,
  }

  var sightings = [survey; cell_count]
  for cell in 0..cell_count {
    sightings[cell] = Sighting { ..survey, ground: crater.ground(cell), flame: crater.flame(cell) }
  }

  Memory { sightings, time: crater.time }
}

// Takes in the ground of each lit cell, and the flame of each dark one.
pub fn Memory.look(edit self, crater: Crater) {
  claim @is_up_to_date(crater) and @keeps_hidden(old self)

  for cell in 0..cell_count {
    @sightings[cell] = after_look(@sightings[cell], crater, cell)
  }

  @time = crater.time
}

fn after_look(before: Sighting, crater: Crater, cell: Cell) -> Sighting {
  if light.is_lit(cell, crater.time) {
    Sighting { ..before, ground: crater.ground(cell), ground_time: crater.time }
  } else {
    Sighting { ..before, flame: crater.flame(cell), flame_time: crater.time }
  }
}

pub fn Memory.is_lit(self, cell: Cell) -> Bool { light.is_lit(cell, @time) }

// Whether her map's slope at `from` points to `to`. With no slope, a cell leads to itself.
pub spec fn Memory.leads(self, from: Cell, to: Cell) -> Bool {
  if @sightings[from].ground is some(ground) and ground.slope is some(way) {
    grid.is_step(from, way, to)
  } else {
    to == from
  }
}

// Where her map says that sulfur in this cell goes at a creep.
pub fn Memory.downhill(self, cell: Cell) -> Cell {
  claim every to: Cell { (result == to) == @leads(cell, to) }

  ground = @sightings[cell].ground else return cell
  direction = ground.slope else return cell
  grid.neighbor(cell, direction) else panic("a slope leads to a neighbor")
}

// How many turns ago she saw what's now hidden here: the flame if it's lit, or else the ground.
pub fn Memory.age(self, cell: Cell) -> Int {
  sighting = @sightings[cell]
  @time - if @is_lit(cell) { sighting.flame_time } else { sighting.ground_time }
}
