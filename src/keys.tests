// The keys that walk, wait and restart, and capitals.
import ./app { App }
import ./grid
import ./main { one_at_a_time, screen_after }
import ./player { Player, after_typing }
import ./scenes { toward_dams }

with main

test "the arrows, WASD and HJKL all walk" {
  var player = Player()
  _ = player.press("\r" + each("\x1b[C\x1b[A\x1b[D\x1b[B\x1b[B", "dwass", "lkhjj"))
  expect player.app.game.position == 10 * grid.columns and player.app.game.turns_left() == 135
}

test "Space and the period wait, and other keys take no turn" {
  (app, _) = after_typing(" .z\t\x04")
  expect app.game.position == 9 * grid.columns and app.game.turns_left() == 138
}

test "every capital does what its small letter does, on every page and after that letter" {
  (start, _) = after_typing(each("", "?", "??", "d", "dq", "2", ".".repeat(140)))
  for code in 0..26 {
    (small, capital) = ("{Char(u8('a' + code))}", "{Char(u8('A' + code))}")
    results = [small + small, capital + capital, small + capital].map(keys => {
      if small == "n" {
        for _ in 0..2 { Random.below.answer_next(7) }
      }

      var player = Player.resuming(start)
      (player.type_slowly(keys), player.app, player.session.has_quit())
    })

    expect results[1] == results[0] and results[2] == results[0]
  }
}

test "Caps Lock changes nothing about walking, or about what's a repeat" {
  (keys, turns) = each(("DSSS", 136), (toward_dams + "dD".repeat(10), 122))
  screen = screen_after(0, one_at_a_time(keys))
  expect screen.contains("{turns} turns left") and screen.contains("♥♥♥")
}

test "after a game, r plays the same crater and n another" {
  over = ".".repeat(140)
  expect after_typing("{over}r").0.game == App.new(1).game

  Random.below.answer_next(7)
  (next, text) = after_typing("{over}n")
  expect next.game == App.new(7).game and text.contains("#7")
}

test "presses of n or r that pile up while a crater is made are dropped, and a later one works" {
  var player = Player()
  key = each("n", "r")
  _ = player.press("\r" + key.repeat(3))

  // It took this long to make, and the key was held all the while.
  player.session.advance(500ms)
  _ = player.press(key.repeat(15))
  expect player.app.restarts == 1
  _ = player.press_after(100ms, key)
  expect player.app.restarts == 2
}

test "ninety presses of n that have piled up make one crater, and Ctrl-C gets through" {
  _ = screen_after(0, ["n".repeat(90) + "\x03"])
  expect Random.below.calls.size == 1
}
