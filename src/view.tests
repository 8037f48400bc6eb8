// A Session runs the view with no terminal.
import ./app { App }
import ./game { Action }
import ./grid
import ./player { Player, after_typing }
import ./route

test "the arrows, WASD and HJKL all walk" {
  var player = Player()
  _ = player.press("\r" + each("\x1b[C\x1b[A\x1b[D\x1b[B\x1b[B", "dwass", "lkhjj"))
  expect player.app.game.position == 10 * grid.columns and player.app.game.turns_left() == 135
}

test "Space and the period wait, and other keys take no turn" {
  (app, _) = after_typing(" .z\t\x04")
  expect app.game.position == 9 * grid.columns and app.game.turns_left() == 138
}

// The keys that play these actions. Each is followed by Enter, in case she flinches.
fn keys_for(actions: [Action]) -> Text {
  actions
    .map(action => match action {
      :walk(:north) => "w\r"
      :walk(:east) => "d\r"
      :walk(:south) => "s\r"
      :walk(:west) => "a\r"
      :wait => " \r"
    })
    .join("")
}

test "the best route wins" {
  best = route.challenge(1).route
  (_, screen) = after_typing(keys_for(best))
  expect screen.contains("You're out with every instrument") and screen.contains("0 injuries")
  expect screen.contains("✓ ✓ ✓ ✓ ✓   ♥♥♥")
    and screen.contains(", {140 - best.size} turns to spare")
}

test "the crater that she's given is the one whose route was checked" {
  seed = each(0, 99_999, -1, Int.min_value())
  var player = Player(seed)
  expect player.app.game == route.challenge(seed).game and player.press("\r").contains("#{seed}")
}

test "after a game, r plays the same crater and n another" {
  over = ".".repeat(140)
  expect after_typing("{over}r").0.game == App.new(1).game

  Random.below.answer_next(7)
  (next, text) = after_typing("{over}n")
  expect next.game == App.new(7).game and text.contains("#7")
}

test "presses of n or r that pile up while a crater is made are dropped, and a later one works" {
  var player = Player()
  key = each("n", "r")
  _ = player.press("\r" + key.repeat(3))

  // It took this long to make, and the key was held all the while.
  player.session.advance(500ms)
  _ = player.press(key.repeat(15))
  expect player.app.restarts == 1
  _ = player.press_after(100ms, key)
  expect player.app.restarts == 2
}

test "every capital does what its small letter does, on every page and after that letter" {
  (start, _) = after_typing(each("", "?", "??", "d", "dq", "2", ".".repeat(140)))
  for code in 0..26 {
    (small, capital) = ("{Char(u8('a' + code))}", "{Char(u8('A' + code))}")
    results = [small + small, capital + capital, small + capital].map(keys => {
      if small == "n" {
        for _ in 0..2 { Random.below.answer_next(7) }
      }

      var player = Player.resuming(start)
      (player.type_slowly(keys), player.app, player.session.has_quit())
    })

    expect results[1] == results[0] and results[2] == results[0]
  }
}
