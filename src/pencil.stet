// Her tally of where the flames may be. It's worked out from her map and the heat alone, and is
// never given the crater, so it can't know more than she does.
import ./crater
import ./game { Heat }
import ./grid { Cell, Direction, cell_count }
import ./memory { Memory }

// A flame that she saw and has tracked since, or a place where fresh sulfur may be.
pub table Mark | symbol: Str {
  tracked      | "!"
  fresh        | "?"
}

// She knows where the vents are, but not when they pour.
pub type Pencil {
  pub readonly has_vent: [Bool; cell_count],
  pub readonly marks: [Mark?; cell_count],
}

pub fn Pencil.new(vents: [Cell]) -> Pencil {
  var has_vent = [false; cell_count]
  for vent in vents { has_vent[vent] = true }
  Pencil { has_vent, marks: [none; cell_count] }
}

// The marks after one creep along the slopes of this map.
fn Pencil.after_creep(self, map: Memory) -> Pencil {
  var marks: [Mark?; cell_count] = [none; cell_count]
  for from in 0..cell_count {
    mark = @marks[from] else continue
    to = map.downhill(from)
    if marks[to] != :tracked { marks[to] = mark }
  }

  for cell in 0..cell_count {
    if @has_vent[cell] and marks[cell] is none { marks[cell] = :fresh }
  }

  Pencil { ..self, marks }
}

// The marks as they would be after so many more turns of creeping along the slopes of this map.
pub fn Pencil.ahead(self, map: Memory, turns: Size) -> Pencil {
  var future = self
  for time in map.time..map.time + turns {
    if crater.turns_to_creep(time) == 1 { future = future.after_creep(map) }
  }

  future
}

// The marks after a turn, given her map from before it and after it.
pub fn Pencil.after_turn(self, before: Memory, now: Memory) -> Pencil {
  var next = @ahead(before, 1)
  for cell in 0..cell_count {
    if not now.is_lit(cell) {
      next.marks[cell] = if now.sightings[cell].flame == :absent { none } else { :tracked }
    }
  }

  next
}

// The marks that are left once cool air has rubbed some out. Heat has no direction, so one hot side
// keeps the marks on all four.
pub fn Pencil.after_feeling(self, here: Cell, heat: Heat) -> Pencil {
  var marks = @marks
  if not heat.is_underfoot { marks[here] = none }
  if heat.sides == 0 {
    for direction in Direction.all {
      if grid.neighbor(here, direction) is some(cell) { marks[cell] = none }
    }
  }

  Pencil { ..self, marks }
}
