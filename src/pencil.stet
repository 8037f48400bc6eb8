// Her tally of where the flames may be. It's worked out from her map and the heat alone, and is
// never given the crater, so it can't know more than she does.
import ./crater
import ./game { Heat }
import ./grid { Cell, Direction, cell_count }
import ./memory { Memory }

// A flame that she saw and has tracked since, or a place where fresh sulfur may be.
pub table Mark | symbol: Str {
  tracked      | "!"
  fresh        | "?"
}

// She knows where the vents are, but not when they pour.
pub type Pencil {
  pub readonly has_vent: [Bool; cell_count],
  pub readonly marks: [Mark?; cell_count],
}

pub fn Pencil.new(vents: [Cell]) -> Pencil {
  var has_vent = [false; cell_count]
  for vent in vents { has_vent[vent] = true }
  Pencil { has_vent, marks: [none; cell_count] }
}

// Whether a creep brings this mark to `to`, from one of the first `count` cells.
spec fn Pencil.brings(self, map: Memory, mark: Mark, to: Cell, count: Int) -> Bool {
  any from: Cell {
    from < count and @marks[from] == mark and map.leads(from, to)
  }
}

// The mark that a cell has after a creep. Every vent gets a ?, and where marks meet, ! wins.
pub spec fn Pencil.crept_mark(self, map: Memory, cell: Cell) -> Mark? {
  if @brings(map, :tracked, cell, cell_count) { return :tracked }
  if @brings(map, :fresh, cell, cell_count) or @has_vent[cell] { :fresh } else { none }
}

// The marks after one creep along the slopes of this map.
fn Pencil.after_creep(self, map: Memory) -> Pencil {
  claim result.has_vent == @has_vent
  claim every cell: Cell { result.marks[cell] == @crept_mark(map, cell) }

  var marks: [Mark?; cell_count] = [none; cell_count]
  for from in 0..cell_count {
    invariant every cell: Cell {
      (marks[cell] == :tracked) == @brings(map, :tracked, cell, from)
        and (marks[cell] is not none)
          == (@brings(map, :tracked, cell, from) or @brings(map, :fresh, cell, from))
    }

    mark = @marks[from] else continue
    to = map.downhill(from)
    if marks[to] != :tracked { marks[to] = mark }
  }

  for cell in 0..cell_count {
    if @has_vent[cell] and marks[cell] is none { marks[cell] = :fresh }
  }

  Pencil { ..self, marks }
}

// The marks as they would be after so many more turns of creeping along the slopes of this map.
pub fn Pencil.ahead(self, map: Memory, turns: Size) -> Pencil {
  claim result.has_vent == @has_vent

  var future = self
  for time in map.time..map.time + turns {
    if crater.turns_to_creep(time) == 1 { future = future.after_creep(map) }
  }

  future
}

// The marks after a turn, given her map from before it and after it.
pub fn Pencil.after_turn(self, before: Memory, now: Memory) -> Pencil {
  claim result.has_vent == @has_vent
  claim every cell: Cell {
    if not now.is_lit(cell) {
      result.marks[cell] == if now.sightings[cell].flame != :absent { Mark.tracked } else { none }
    } else if (before.time + 1) % 2 == 0 {
      result.marks[cell] == @crept_mark(before, cell)
    } else {
      result.marks[cell] == @marks[cell]
    }
  }

  var next = if crater.turns_to_creep(before.time) == 1 { @after_creep(before) } else { self }
  for cell in 0..cell_count {
    if not now.is_lit(cell) {
      next.marks[cell] = if now.sightings[cell].flame == :absent { none } else { :tracked }
    }
  }

  next
}

// The marks that are left once cool air has rubbed some out. Heat has no direction, so one hot side
// keeps the marks on all four.
pub fn Pencil.after_feeling(self, here: Cell, heat: Heat) -> Pencil {
  claim result.has_vent == @has_vent
  claim every cell: Cell {
    is_cool = (cell == here and not heat.is_underfoot)
      or (grid.distance(here, cell) == 1 and heat.sides == 0)
    result.marks[cell] == if is_cool { none } else { @marks[cell] }
  }

  var marks = @marks
  if not heat.is_underfoot { marks[here] = none }
  if heat.sides == 0 {
    for direction in Direction.all {
      if grid.neighbor(here, direction) is some(cell) { marks[cell] = none }
    }
  }

  Pencil { ..self, marks }
}
