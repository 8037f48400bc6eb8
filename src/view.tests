// A Session runs the view with no terminal.
import ./route

fn after_typing(keys: Str) -> (App, Text) {
  var app = App.new(1), session = ui.Session.new((80, 24))
  session.send_keys(keys)
  frame = session.render((edit provider) => with ui.View = edit provider { show(edit app) })
  (app, frame.text())
}

test "the arrows, WASD and HJKL all walk" {
  (app, _) = after_typing(each("\x1b[C\x1b[A\x1b[D\x1b[B\x1b[B", "dwass", "lkhjj"))
  expect app.game.position == 10 * grid.columns and app.game.turns_left() == 135
}

test "Space and the period wait, and other keys take no turn" {
  (app, _) = after_typing(" .z\t\x04")
  expect app.game.position == 9 * grid.columns and app.game.turns_left() == 138
}

// The keys that play these actions.
fn keys_for(actions: [Action]) -> Text {
  actions
    .map(action => match action {
      :walk(:north) => "w"
      :walk(:east) => "d"
      :walk(:south) => "s"
      :walk(:west) => "a"
      :wait => " "
    })
    .join("")
}

test "the top line has the time, the instruments and her health" {
  (_, screen) = after_typing("")
  expect screen.lines()[0].words().list().join(" ")
    == "Day 1 of 4 dusk here in 16 140 turns left S T G M C ♥♥♥"
  expect after_typing(".".repeat(16)).1.contains("Night 1 of 4   dawn here in 16   124 turns left")
}

test "the best route wins" {
  (_, screen) = after_typing(keys_for(route.challenge(1).route))
  expect screen.contains("You're out with every instrument") and screen.contains("0 injuries")
  expect screen.contains("✓ ✓ ✓ ✓ ✓   ♥♥♥")
}

test "she's told when the way is blocked, and when time has run out" {
  expect after_typing("a").1.contains("You can't go that way.")
  expect after_typing(".".repeat(140)).1.contains("The fifth dawn breaks")
}

test "in a window that's too small, she stays where she is" {
  var app = App.new(1), session = ui.Session.new(each((79, 24), (80, 23), (1, 1)))
  session.send_keys("ddq")
  _ = session.render((edit provider) => with ui.View = edit provider { show(edit app) })
  expect app.game.turns_left() == 140 and session.has_quit()
}
