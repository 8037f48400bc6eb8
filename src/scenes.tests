// Positions that tests of several subjects start from.
import ./crater { Vent }
import ./player { Player }
import ./sketches { at, game_in, late_spurt, spurt }

// She's in cool air, and one step north is heat. A second step north is into a flame.
pub fn two_steps_from_a_flame() -> Player {
  var player = Player(0)
  expect player.type_slowly("\r......dddswwwwd").contains("Cool air")
  player
}

// She's in cool air in the middle of a square, with a flame in each corner. The game is under way.
pub fn among_flames() -> Player {
  vents = [at(0, 0), at(2, 0), at(0, 2), at(2, 2)].map(cell => spurt(cell, warmth: 200))
  game = game_in(["555~55", "555", "555"], vents, start: at(1, 1), camera: 4, exit: 5)
  var player = Player.with_game(game)
  expect player.press("\r ").contains("Cool air")
  player
}

// It's night, and since dusk a dam has grown on every cell but hers, in the top-left corner.
pub fn among_new_dams() -> Player {
  cells = [at(1, 0), at(2, 0), at(3, 0), at(0, 1), at(1, 1), at(2, 1), at(0, 2), at(1, 2)]
  vents = cells.map(cell => Vent { cell, warmth: 0, pours: 2, rests: 98, head_start: 70 })
  game = game_in(["5555~55", "555", "55"], vents, camera: 5, exit: 6)
  var player = Player.with_game(game)
  expect player.press("\r" + " \r".repeat(25)).contains("Cool air")
  player
}

// One blob creeps toward her. It's underfoot with 135, 134 and 133 turns left, and dusk is at 122.
pub fn in_a_flames_path() -> Player {
  game = game_in(["98765", "~~9"], [late_spurt], start: 2, camera: 3, exit: 4)
  var player = Player.with_game(game)
  _ = player.press("\r")
  player
}

// On crater 0, these keys leave her west of three dams in a row, as dusk comes.
pub const toward_dams = "dddddssaaaaa"

// On crater 40, these keys leave her north of three dams that she hasn't seen, at night.
pub const toward_new_dams = "   ddddssswwwww\rwwwwddddddwwd"
