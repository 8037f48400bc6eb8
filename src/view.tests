// A Session runs the view with no terminal.
import ./app { App }
import ./game { Action }
import ./grid
import ./player { Player, after_typing }
import ./route
import ./scenes { among_new_dams }
import ./screens { line_of, single_spaced }

test "the arrows, WASD and HJKL all walk" {
  var player = Player()
  _ = player.press("\r" + each("\x1b[C\x1b[A\x1b[D\x1b[B\x1b[B", "dwass", "lkhjj"))
  expect player.app.game.position == 10 * grid.columns and player.app.game.turns_left() == 135
}

test "Space and the period wait, and other keys take no turn" {
  (app, _) = after_typing(" .z\t\x04")
  expect app.game.position == 9 * grid.columns and app.game.turns_left() == 138
}

// The keys that play these actions. Each is followed by Enter, in case she flinches.
fn keys_for(actions: [Action]) -> Text {
  actions
    .map(action => match action {
      :walk(:north) => "w\r"
      :walk(:east) => "d\r"
      :walk(:south) => "s\r"
      :walk(:west) => "a\r"
      :wait => " \r"
    })
    .join("")
}

test "the top line has the time, the instruments and her health" {
  (_, screen) = after_typing("")
  expect single_spaced(line_of(screen, :top))
    == "Day 1 of 4 dusk here in 16 140 turns left creep in 2 S T G M C ♥♥♥"
  expect after_typing(".".repeat(16)).1.contains("Night 1 of 4   dawn here in 16   124 turns left")
}

test "the best route wins" {
  best = route.challenge(1).route
  (_, screen) = after_typing(keys_for(best))
  expect screen.contains("You're out with every instrument") and screen.contains("0 injuries")
  expect screen.contains("✓ ✓ ✓ ✓ ✓   ♥♥♥")
    and screen.contains(", {140 - best.size} turns to spare")
}

test "the crater that she's given is the one whose route was checked" {
  seed = each(0, 99_999, -1, Int.min_value())
  var player = Player(seed)
  expect player.app.game == route.challenge(seed).game and player.press("\r").contains("#{seed}")
}

test "she's told when the way is blocked, and when time has run out" {
  expect after_typing("a").1.contains("You can't go that way.")
  expect after_typing(".".repeat(140)).1.contains("The fifth dawn reaches the west rim")
}

test "in a window that's too small, she stays where she is" {
  var player = Player.resuming(App.new(1), each((79, 24), (80, 23), (1, 1)))
  _ = player.press("\rddq")
  expect player.app.game.turns_left() == 140 and player.session.has_quit()
}

test "after a game, r plays the same crater and n another" {
  over = ".".repeat(140)
  expect after_typing("{over}r").0.game == App.new(1).game

  Random.below.answer_next(7)
  (next, text) = after_typing("{over}n")
  expect next.game == App.new(7).game and text.contains("#7")
}

test "presses of n or r that pile up while a crater is made are dropped, and a later one works" {
  var player = Player()
  key = each("n", "r")
  _ = player.press("\r" + key.repeat(3))

  // It took this long to make, and the key was held all the while.
  player.session.advance(500ms)
  _ = player.press(key.repeat(15))
  expect player.app.restarts == 1
  _ = player.press_after(100ms, key)
  expect player.app.restarts == 2
}

test "while the window is too small, no key closes the briefing or changes the crater" {
  var player = Player()
  _ = player.press(each("", "?", "\r"))
  before = player.press("")
  player.session.resize((60, 20))
  expect player.press(each("d", " ", "?", "n")).contains("Make the window at least 80 by 24")
  player.session.resize((80, 24))
  expect player.press("") == before
}

test "every capital does what its small letter does, on every page and after that letter" {
  (start, _) = after_typing(each("", "?", "??", "d", "dq", "2", ".".repeat(140)))
  for code in 0..26 {
    (small, capital) = ("{Char(u8('a' + code))}", "{Char(u8('A' + code))}")
    results = [small + small, capital + capital, small + capital].map(keys => {
      if small == "n" {
        for _ in 0..2 { Random.below.answer_next(7) }
      }

      var player = Player.resuming(start)
      (player.type_slowly(keys), player.app, player.session.has_quit())
    })

    expect results[1] == results[0] and results[2] == results[0]
  }
}

test "every bottom line is whole, and apart from a whole number of any length" {
  game = App.new(0).game
  (keys, line) = each(
    ("", "arrows walk Space waits n new crater ? help q quits"),
    ("d", "arrows walk Space waits t dawn/dusk ? help q quits"),
    ("dq", "Give up this game? Press y to quit, or Space to go on."),
    ("9", "Looking 9 turns ahead. Press Enter to come back."),
    ("dsssds", "You flinch from the heat. Press Enter to do it anyway."),
    ("dddddssaaaaaddddddd", "You stop short of a dam. Press Enter to go on anyway."),
    (".".repeat(140), "r same crater again n new crater ? help q quits"),
  )

  for digits in 0..19 {
    seed = Int.min_value() / 10.pow(digits)
    var player = Player.with_game(game, seed)
    expect single_spaced(line_of(player.press("\r{keys}"), :bottom)) == "{line} #{seed}"
  }
}

test "the line after a fall is whole too" {
  var player = Player.with_game(among_new_dams().app.game, Int.min_value())
  expect single_spaced(line_of(player.press("\rdd"), :bottom))
    == "You stop after your fall. Press Enter to go on anyway. #{Int.min_value()}"
}
