// The lines around the map, and windows of other sizes.
import extra/tui
import ./app { App }
import ./main { on_crater_0, one_at_a_time, screen_after }
import ./player { Player, after_typing }
import ./scenes { among_new_dams }
import ./screens { line_of, single_spaced }

with main

// ---- The top row ----

test "the top line has the time, the instruments and her health" {
  (_, screen) = after_typing("")
  expect single_spaced(line_of(screen, :top))
    == "Day 1 of 4 dusk here in 16 140 turns left creep in 2 S T G M C ♥♥♥"
  expect after_typing(".".repeat(16)).1.contains("Night 1 of 4   dawn here in 16   124 turns left")
}

test "the top row says when the sulfur next creeps" {
  (keys, words) = each(("", "creep in 2"), (" ", "creep in 1"), ("  ", "creep in 2"))
  expect line_of(screen_after(each(0, 1), one_at_a_time(keys)), :top).contains(words)
}

test "the top row counts down to every dawn and dusk before that one" {
  (waits, words) = each(
    (5, "Night 3 of 4   dawn here in 16   52 turns left"),
    (6, "Day 4 of 4   dusk here in 20   36 turns left"),
    (7, "Night 4 of 4   16 turns left"),
  )

  expect line_of(on_crater_0("tp".repeat(waits)).text(), :top).starts_with(words)
}

test "at the exit in the fourth night, no dawn is promised, and time runs out at the west rim's" {
  keys = "wwwwddddddddddddwwwwwdddddddssssdddddsssssd" + "tp".repeat(8)
  expect line_of(on_crater_0(keys).text(), :top)
    .starts_with("Night 4 of 4   8 turns left   creep in 2")
  expect on_crater_0(keys + " ".repeat(8))
    .text()
    .contains("The fifth dawn reaches the west rim, and the helicopter leaves without you.")
}

// ---- The advice and the news ----

test "the advice accounts for the three arrows that the first old flame below her has moved" {
  screen = screen_after(0, [])
  expect screen.lines()[14].contains("▷₅")
  expect screen.contains("They've moved half their age in arrows, rounded up.")
}

test "the advice comes back for the walk out" {
  // Enter does nothing unless she has stopped.
  to_last = "..wwwddddddddssssssadddddddsdsswwddwwwwwdwawaaaawwww".char_list()
    .flat_map(key => ["{key}", "\r"])
  (more, turns, line) = each(
    ("", 88, "You pack the magnetometer. Now get out at X."),
    ("d", 87, "The flames are a memory. They've moved half their age in arrows, rounded down."),
    ("dp", 87, "The pencil is a guess. ! is a flame you've tracked, and ? may be fresh sulfur."),
  )

  screen = screen_after(17, to_last + one_at_a_time(more))
  expect screen.contains("{turns} turns left") and line_of(screen, :advice) == line
}

test "she's told when the way is blocked, and when time has run out" {
  expect after_typing("a").1.contains("You can't go that way.")
  expect after_typing(".".repeat(140)).1.contains("The fifth dawn reaches the west rim")
}

// ---- The bottom line ----

test "every bottom line is whole, and apart from a whole number of any length" {
  game = App.new(0).game
  (keys, line) = each(
    ("", "arrows walk Space waits n new crater ? help q quits"),
    ("d", "arrows walk Space waits t dawn/dusk ? help q quits"),
    ("dq", "Give up this game? Press y to quit, or Space to go on."),
    ("9", "Looking 9 turns ahead. Press Enter to come back."),
    ("dsssds", "You flinch from the heat. Press Enter to do it anyway."),
    ("dddddssaaaaaddddddd", "You stop short of a dam. Press Enter to go on anyway."),
    (".".repeat(140), "r same crater again n new crater ? help q quits"),
  )

  for digits in 0..19 {
    seed = Int.min_value() / 10.pow(digits)
    var player = Player.with_game(game, seed)
    expect single_spaced(line_of(player.press("\r{keys}"), :bottom)) == "{line} #{seed}"
  }
}

test "the line after a fall is whole too" {
  var player = Player.with_game(among_new_dams().app.game, Int.min_value())
  expect single_spaced(line_of(player.press("\rdd"), :bottom))
    == "You stop after your fall. Press Enter to go on anyway. #{Int.min_value()}"
}

test "the longest crater numbers leave the key help whole" {
  seed = each(Int.max_value(), Int.min_value())
  bottom = single_spaced(line_of(screen_after(seed, []), :bottom))
  expect bottom == "arrows walk Space waits n new crater ? help q quits #{seed}"
}

// ---- The window ----

test "a larger window has the same screen in its middle, and is otherwise blank" {
  var centered = tui.Frame.new((101, 31))
  centered.put_frame(10, 3, on_crater_0(""))
  (Terminal.columns, Terminal.rows) = (101, 31)
  expect on_crater_0("").runs() == centered.runs()
}

test "in a window that's too small, she stays where she is" {
  var player = Player.resuming(App.new(1), each((79, 24), (80, 23), (1, 1)))
  _ = player.press("\rddq")
  expect player.app.game.turns_left() == 140 and player.session.has_quit()
}

test "while the window is too small, no key closes the briefing or changes the crater" {
  var player = Player()
  _ = player.press(each("", "?", "\r"))
  before = player.press("")
  player.session.resize((60, 20))
  expect player.press(each("d", " ", "?", "n")).contains("Make the window at least 80 by 24")
  player.session.resize((80, 24))
  expect player.press("") == before
}
