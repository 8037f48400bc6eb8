// A Session runs the view with no terminal.
import ./grid

fn after_typing(keys: Str) -> (App, Text) {
  var app = App.new(1), session = ui.Session.new((80, 24))
  session.send_keys(keys)
  frame = session.render((edit provider) => with ui.View = edit provider { show(edit app) })
  (app, frame.text())
}

test "the arrows, WASD and HJKL all walk" {
  (app, _) = after_typing(each("\x1b[C\x1b[A\x1b[D\x1b[B\x1b[B", "dwass", "lkhjj"))
  expect app.game.position == 10 * grid.columns and app.game.turns_left() == 135
}

test "Space and the period wait, and other keys take no turn" {
  (app, _) = after_typing(" .z\t\x04")
  expect app.game.position == 9 * grid.columns and app.game.turns_left() == 138
}
