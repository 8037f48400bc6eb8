// Day and night. The shadow of the rim sweeps across the crater from west to east, at dawn and
// again at dusk, so at any time each cell is either lit or dark.
import ./grid { Cell }

pub const day_turns = 20
pub const night_turns = 16
pub const cycle_turns = day_turns + night_turns

// How many turns after the west rim this cell sees dawn and dusk. The shadow's edge is curved, as
// the rim is.
fn delay(cell: Cell) -> Int {
  from_middle = grid.row(cell) - grid.rows / 2
  (grid.column(cell) + from_middle * from_middle / 14) / 3
}

fn turns_since_dawn(cell: Cell, time: Size) -> Int { (time - delay(cell)).floor_mod(cycle_turns) }

pub fn is_lit(cell: Cell, time: Size) -> Bool { turns_since_dawn(cell, time) < day_turns }

// Whether this cell has the same light at every time from `first` to `last`.
pub spec fn is_steady(cell: Cell, first: Int, last: Size) -> Bool {
  every time: Size {
    if first <= time <= last { is_lit(cell, time) == is_lit(cell, last) }
  }
}

// No day lasts more than 20 turns, and no night more than 16.
pub proof fn light_changes(cell: Cell, time: Size) {
  require time >= 20

  claim not is_steady(cell, time - if is_lit(cell, time) { 20 } else { 16 }, time)

  // This is the last turn before the latest dawn or dusk.
  spec then = time - 1 - turns_since_dawn(cell, time) + if is_lit(cell, time) { 0 } else { 20 }
  prove is_lit(cell, then) != is_lit(cell, time)
}

// How many turns remain until this cell's next dusk or dawn.
pub fn turns_to_change(cell: Cell, time: Size) -> Int {
  claim result >= 1 and every later: Size {
    if time <= later <= time + result {
      (is_lit(cell, later) == is_lit(cell, time)) == (later < time + result)
    }
  }

  // A whole day is 20 turns, and a whole night 16.
  claim if time > 0 and is_lit(cell, time - 1) != is_lit(cell, time) {
    result == if is_lit(cell, time) { 20 } else { 16 }
  }

  (if is_lit(cell, time) { day_turns } else { cycle_turns }) - turns_since_dawn(cell, time)
}

// Day 0 is the one that begins at time 0. A night has the number of the day before it.
pub fn day_number(cell: Cell, time: Size) -> Int { (time - delay(cell)).floor_div(cycle_turns) }

test "every cell has 20 turns of day and 16 of night" (cell: Cell, start: u16) {
  lit = List.filled_by(36, turn => is_lit(cell, start + turn))
  expect lit.count(is_day => is_day) == 20
}

test "the countdown ends just when the light changes" (cell: Cell, start: u16) {
  turns = turns_to_change(cell, start)
  for turn in 0..turns { expect is_lit(cell, start + turn) == is_lit(cell, start) }
  expect is_lit(cell, start + turns) != is_lit(cell, start)
}

test "dawn and dusk both reach the west first" {
  west = 9 * grid.columns
  east = west + grid.columns - 1
  expect is_lit(west, 36) and not is_lit(east, 36)
  expect not is_lit(west, 56) and is_lit(east, 56)
  expect day_number(west, 36) == 1 and day_number(east, 36) == 0
}
