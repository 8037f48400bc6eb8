import ./crater { Vent }
import ./sketches { camera_trip, sketch, spurt }

fn corridor(take vents: List<Vent>) -> Expedition {
  camera_trip(sketch(["55555"], vents), start: 1, camera: 0, exit: 4)
}

test "the route goes back for an instrument" {
  east = Action.walk(:east)
  expect shortest_route(corridor([]), 5) == [Action.walk(:west), east, east, east, east]
  expect shortest_route(corridor([]), 4) is none
}

test "the route waits for a flame to go out" {
  // It burns from time 2 until time 52, which is 12 turns after she sets out.
  expect shortest_route(corridor([spurt(3, warmth: 24)]), 100)?.size == 14
}

test "there's no route past a flame that never goes out" {
  expect shortest_route(corridor([spurt(3, warmth: 200)]), 100) is none
}

test "a seed gives one challenge, whose best route takes 70 to 100 turns" {
  seed = each(0, 1, 2, -1, Int.max_value())
  first = challenge(seed)
  expect wins_unhurt(first.game, first.route) and first == challenge(seed)
  expect not first.game.heat().is_felt()
  expect 70 <= first.route.size <= 100 and first != challenge(3)
}
