// What it takes to give up a game. link.tests has what a quit does about the terminal's answers.
import ./main { last_screen }
import ./player { Player, after_typing }

with main

test "a game in progress takes a q and then a y, in a window of any size" {
  var player = Player()
  _ = player.press("\rd" + each("", "?"))
  player.session.resize(each((80, 24), (60, 20), (79, 24), (80, 23)))
  expect player.press("q").contains("Give up this game?") and not player.session.has_quit()
  expect not player.press(each("d", " ")).contains("Give up this game?")
  _ = player.press("y")
  expect player.press("q").contains("Give up this game?") and not player.session.has_quit()
  _ = player.press("y")
  expect player.session.has_quit() and player.app.game.turns_left() == 139
}

test "one press of q is enough before the first turn, and after the last" {
  var player = Player()
  _ = player.press(each("", "\r", "\ra", "\r" + ".".repeat(140)))
  player.session.resize(each((80, 24), (60, 20)))
  _ = player.press("q")
  expect player.session.has_quit()
}

test "Q asks, and Y quits" {
  run_as_written()
  Stdin.after(1s, "\rDQ")
  Stdin.after(2s, "Y")
  Stdin.after(3s, "\x03")
  expect main.main() == 0 and last_screen().contains("Give up this game?")
}

test "during a look ahead, q asks and y quits" {
  run_as_written()
  Env.arguments = ["--seed", "0"]
  for i, key in "\rdsssd3qy\x03".char_list() { Stdin.after(1s * (i + 1), "{key}") }
  expect main.main() == 0 and last_screen().contains("Give up this game?")
}

test "on a terminal that shrinks, one q only asks" {
  run_as_written()
  Stdin.after(1s, "\rd")
  Terminal.after(2s, 60, 20)
  Stdin.after(3s, "q")
  Stdin.after(4s, "\x03")
  expect main.main() == 130 and last_screen().contains("Give up this game?")
}

test "one slip of a finger doesn't end a game" {
  var player = Player()
  expect player.press("\rdrnq").contains("Give up this game?")
  expect player.press("d").contains("139 turns left") and not player.session.has_quit()
  _ = player.press("qy")
  expect player.session.has_quit()
}

test "a finger that lands on q, and stays there, doesn't end a game" {
  var player = Player()
  _ = player.press("\rdq")
  _ = player.keep_holding("q", 500ms)
  expect not player.session.has_quit()
}

test "no one key ends a game in progress when it's held, on any page and in any window" {
  started = after_typing(each("d", "d?", "d??", "d2")).0
  size = each((80, 24), (60, 20))
  for code in 32..127 {
    var player = Player.resuming(started, size)
    _ = player.press("{Char(u8(code))}".repeat(4))
    expect not player.session.has_quit() and player.app.is_under_way()
  }
}
