import ./sketches { after_turns, at, sketch, spurt }

fn Crater.flames(self) -> List<Cell> { @blobs.map(blob => blob.cell) }

test "sulfur moves one cell downhill every second turn, gutters, and hardens" {
  start = sketch(["98765"], [spurt(at(0, 0), warmth: 2)])
  flames = List.filled_by(9, turns => after_turns(start, turns).flames())
  expect flames == [[], [], [0], [0], [1], [1], [2], [2], []]
  expect after_turns(start, 2).flame(0) == :burning and after_turns(start, 2).flame(1) == :absent
  expect after_turns(start, 4).flame(1) == :guttering
  expect after_turns(start, 8).ground(2) == Ground { height: 10, crust: 1, slope: :east }
}

test "the slope is toward the lowest neighbor, and a tie is settled clockwise from north" {
  expect sketch(["040", "352", "010"]).slope(at(1, 1)) == :south
  expect sketch(["010", "151", "010"]).slope(at(1, 1)) == :north
  expect sketch(["020", "151", "010"]).slope(at(1, 1)) == :east
}

test "sulfur stays where it is on level ground, in a hollow and at the shore" {
  crater = sketch([each("55", "59", "5~", "5")], [spurt(0, warmth: 9)])
  expect after_turns(crater, 12).flames() == [0]
}

test "hardened sulfur dams the flow, and turns it aside" {
  start = sketch(["975", "969"], [spurt(at(0, 0), warmth: 2, pours: 3)])
  expect start.slope(at(1, 0)) == :east and after_turns(start, 8).slope(at(1, 0)) == :south
  later = after_turns(start, 20)

  expect later.ground(at(2, 0)) is some(dam) and dam.is_dam()
  expect later.ground(at(1, 1)) is some(spill) and spill.crust == 1 and not spill.is_dam()
}

test "a vent pours and rests by turns" {
  start = sketch(["5"], [Vent { cell: 0, warmth: 0, pours: 2, rests: 1, head_start: 2 }])
  flames = List.filled_by(6, creep => after_turns(start, 2 * creep + 2).is_aflame(0))
  expect flames == [true, true, false, true, true, false]
}

test "a pool gutters before it leaves crust, even while hotter sulfur burns in it" {
  start = sketch(["5"], [spurt(0, warmth: 4, pours: 6)])
  expect after_turns(start, 6).flame(0) == :burning
  expect after_turns(start, 10).flame(0) == :guttering and after_turns(start, 10).crust[0] == 0
  expect after_turns(start, 12).crust[0] == 1
}
