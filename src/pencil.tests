import ./crater { Vent }
import ./game { Game }
import ./sketches { at, game_in, spurt, wait }

// From here she feels nothing of the top row. Its first cells are dark from time 21 or 22, and lit
// from 37 or 38. She sets out at 40.
const afar = at(0, 5)

fn Game.top_marks(self, count: Size) -> Text {
  @pencil.marks[..count].map(mark => mark?.symbol else "-").join("")
}

test "by day a vent gets a ? at each creep, pouring or not, and the marks creep downhill" {
  var game = game_in(["98765"], [spurt(0, warmth: 0)], start: afar)
  expect game.top_marks(5) == "??---"
  wait(edit game, 1)
  expect game.top_marks(5) == "??---"
  wait(edit game, 1)
  expect game.top_marks(5) == "???--"
}

test "a ! outlasts its flame and any ? that meets it, until darkness shows the truth" {
  // The flame lies in the hollow until time 44, and its crust doesn't fill it.
  var game = game_in(["98761"], [spurt(0, warmth: 20)], start: afar)
  wait(edit game, 16)
  expect game.top_marks(5) == "????!"
  wait(edit game, 4)
  expect game.top_marks(5) == "-----"
}

test "a ! on a vent isn't replaced by a ?" {
  expect game_in(["5"], [spurt(0, warmth: 99)], start: afar).top_marks(1) == "!"
}

test "cool air rubs out her cell and its neighbors, from the opening position on" {
  expect game_in(["98765"], [spurt(0, warmth: 0)], start: 2).top_marks(5) == "?----"
  expect game_in(["98765"], [spurt(0, warmth: 0)], start: 0).top_marks(5) == "-----"
}

test "a hot side keeps the marks on every side, and only heat underfoot keeps her own" {
  marked = Pencil { ..Pencil.new([]), marks: [:fresh; cell_count] }
  heat = Heat { sides: each(0, 1, 4), is_underfoot: each(false, true) }
  marks = marked.after_feeling(at(3, 3), heat).marks
  expect (marks[at(3, 3)] is not none) == heat.is_underfoot
  for side in [at(3, 2), at(4, 3), at(3, 4), at(2, 3)] {
    expect (marks[side] is not none) == (heat.sides > 0)
  }

  expect marks[at(2, 2)] is not none and marks[at(5, 3)] is not none
}

test "a vent that pours unseen and unfelt leaves the same marks as one that doesn't" {
  // This one pours at time 42, and its blob is still alight at dusk.
  late = Vent { cell: 0, warmth: 99, pours: 1, rests: 200, head_start: 180 }
  var pouring = game_in(["98765"], [late], start: afar)
  var idle = game_in(["98765"], [Vent { ..late, head_start: 1 }], start: afar)
  for _ in 0..19 {
    expect pouring.memory == idle.memory and pouring.pencil == idle.pencil
    wait(edit pouring, 1)
    wait(edit idle, 1)
  }

  expect pouring.top_marks(5) == "----!" and idle.top_marks(5) == "-----"
}

test "a blocked step leaves the marks alone" {
  var game = game_in(["98765"], [spurt(0, warmth: 0)], start: 4)
  wait(edit game, 1)
  before = game.pencil
  game.act(:walk(:north))
  expect game.pencil == before
}
