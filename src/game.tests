import ./crater { Vent }
import ./sketches { at, game_in, late_spurt, spurt, wait }

const east = Action.walk(:east)
const west = Action.walk(:west)

fn endless(cell: Cell, warmth: u8) -> Vent {
  Vent { cell, warmth, pours: 1, rests: 0, head_start: 0 }
}

test "the way out counts only once she has every instrument" {
  var game = game_in(["55", "55"])
  game.act(east)
  game.act(:walk(:south))
  expect game.position == game.exit and game.outcome() is none
  game.act(west)
  expect game.report == Report { found: :camera } and game.outcome() is none
  game.act(east)
  expect game.outcome() == :escaped and game.turns_left() == 136
}

test "the lake and the wall stop her, and cost no time" {
  var game = game_in(["5~"])
  game.act(:walk(each(Direction.all)))
  expect game.report.is_blocked and game.position == 0 and game.turns_left() == 140
}

test "time runs out after 140 turns, and then nothing changes" {
  var game = game_in(["55"])
  wait(edit game, 139)
  expect game.outcome() is none
  wait(edit game, 1)
  ended = game
  game.act(east)
  expect game.outcome() == :out_of_time and game == ended
}

test "she can escape on the very last turn" {
  var game = game_in(["55", "55"])
  wait(edit game, 138)
  game.act(:walk(:south))
  game.act(east)
  expect game.outcome() == :escaped
}

test "she feels a flame one step away, and three burns end the game" {
  var game = game_in(["995"], [endless(2, warmth: 0)])
  expect not game.heat().is_felt()
  game.act(east)
  expect game.heat() == Heat { sides: 1, is_underfoot: false } and game.injuries == 0
  game.act(east)
  expect game.report.injury == :burn and game.injuries == 1
  wait(edit game, 2)
  expect game.outcome() == :too_hurt
}

test "she feels a flame that's about to creep beside her, and then under her" {
  var game = game_in(["9876"], [late_spurt], start: 2)
  wait(edit game, 2)
  expect not game.heat().is_felt()
  wait(edit game, 1)
  expect game.heat() == Heat { sides: 1, is_underfoot: false }
  wait(edit game, 2)
  expect game.heat() == Heat { sides: 1, is_underfoot: true } and game.injuries == 0

  // She can't slip through the flame by trading places with it.
  game.act(each(Action.wait, west))
  expect game.report.injury == :burn
}

test "she climbs a dam by day, can rest on it by night, and falls if she steps onto it then" {
  var game = game_in(["55"], [spurt(1, warmth: 0, pours: 2)])
  game.act(east)
  wait(edit game, 20)
  game.act(west)
  expect game.injuries == 0 and not game.memory.is_lit(1)
  game.act(east)
  expect game.report.injury == :fall and game.injuries == 1 and game.position == 1
}

test "a dam is safe for just as long as she can see it" {
  var game = game_in(["55"], [spurt(1, warmth: 0, pours: 2)])
  wait(edit game, each(0..40))
  was_lit = game.memory.is_lit(1)
  game.act(east)
  expect game.injuries == if was_lit { 0 } else { 1 }
}

test "one layer of crust is safe in the dark" {
  var game = game_in(["55"], [spurt(1, warmth: 0)])
  wait(edit game, 20)
  game.act(east)
  expect game.injuries == 0
}

test "a third injury loses the game, even as she reaches the exit with every instrument" {
  var game = game_in(["55", "55"], [endless(at(0, 1), warmth: 0), endless(at(1, 1), warmth: 0)])
  game.act(:walk(:south))
  stays = each(0, 1)
  wait(edit game, stays)
  game.act(east)
  expect game.position == game.exit and game.stations.is_empty() and game.injuries == 2 + stays
  expect game.outcome() == if stays == 0 { Outcome.escaped } else { :too_hurt }
}

test "a burning dam in the dark is one injury, and not two" {
  var game = game_in(["55"], [endless(1, warmth: 0)])
  wait(edit game, 20)
  expect game.crater.is_dam(1) and not game.memory.is_lit(1) and game.injuries == 0
  game.act(east)
  expect game.report.injury == :burn and game.injuries == 1
}
