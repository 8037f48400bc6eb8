import ./sketches { sketch, spurt }

// The top-left cells are lit from time 1 or 2 until 20 or 21, and again 36 turns later.
fn watch(take start: Crater, turns: Int) -> (Crater, Memory) {
  var current = start, memory = Memory.new(current)
  for _ in 0..turns {
    current = current.after_turn()
    memory.look(current)
  }

  (current, memory)
}

test "by day she sees a dam form, but not the flames that make it" {
  start = sketch(["5"], [spurt(0, warmth: 1, pours: 2)])
  (burning, early) = watch(start, 4)
  expect burning.is_aflame(0) and early.sightings[0].flame == :absent and early.age(0) == 4

  (_, late) = watch(start, 8)
  expect late.sightings[0].ground is some(ground) and ground.is_dam()
}

test "by night she sees flames, but not the dam that they make" {
  start = sketch(["5"], [spurt(0, warmth: 12, pours: 2)])
  (_, early) = watch(start, 22)
  expect early.sightings[0].flame == :burning and early.age(0) == 2

  (dammed, late) = watch(start, 36)
  expect dammed.crust[0] == 2 and late.sightings[0].flame == :absent and late.age(0) == 16
  expect late.sightings[0].ground is some(ground) and ground.crust == 0
}

test "a flame is remembered all day, long after it has gone out" {
  (cold, memory) = watch(sketch(["5"], [spurt(0, warmth: 20)]), 56)
  expect not cold.is_aflame(0) and memory.sightings[0].flame == :burning and memory.age(0) == 20
}
