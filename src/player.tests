// A player for tests, who runs the view in a ui.Session with no terminal.
import colors { ColorSupport }
import extra/term_ui as ui
import extra/tui { Frame }
import ./app { App }
import ./game { Game }
import ./timing { Confirmations, Delivery }
import ./view

pub data Player { app: App, session: ui.Session }

pub fn Player.new(seed: Int = 1) -> Player { Player.resuming(App.new(seed)) }

// She starts at the briefing, as in any other game.
pub fn Player.with_game(game: Game, seed: Int = 0) -> Player {
  Player.resuming(App.with_game(seed, game))
}

// Goes on from this state, in a new window.
pub fn Player.resuming(app: App, size: (Int, Int) = (80, 24)) -> Player {
  Player { app, session: ui.Session.new(size) }
}

// A session stands for a terminal that never answers.
data Silence {}

Silence is Confirmations {
  fn ask(self) {}

  fn delivery(self) -> Delivery { :never_answered }
}

// Plays the keys that have been sent, and returns the frame. The view runs after every key, and
// `watch` sees the state each time, but only its last pass is drawn.
pub fn Player.render_watching(edit self, palette: ColorSupport, watch: fn(App)) -> Frame {
  edit state = @app
  @session.render((edit provider) => with ui.View = edit provider, Confirmations = Silence {} {
    view.show(edit state, palette)
    watch(state)
  })
}

pub fn Player.render(edit self, palette: ColorSupport = :true_color) -> Frame {
  @render_watching(palette, _ => {})
}

// Types these keys all at once, and returns the screen.
pub fn Player.press(edit self, keys: Str) -> Text {
  @session.send_keys(keys)
  @render().text()
}

// Lets time pass, and runs the view whenever a timer is due, as a terminal's loop does.
pub fn Player.pause(edit self, time: Duration) {
  var left = time
  while @session.next_timeout() is some(step) and step <= left {
    @session.advance(step)
    _ = @press("")
    left -= step
  }

  @session.advance(left)
}

pub fn Player.press_after(edit self, pause: Duration, keys: Str) -> Text {
  @pause(pause)
  @press(keys)
}

// Types a key every second, and returns the screen.
pub fn Player.type_slowly(edit self, keys: Str) -> Text {
  var text = @press("")
  for key in keys.chars { text = @press_after(1s, "{key}") }
  text
}

// Goes on holding a key that has just been pressed. It first repeats after `delay`, and then fast.
pub fn Player.keep_holding(edit self, key: Str, delay: Duration) -> Text {
  var text = @press_after(delay, key)
  for _ in 0..40 { text = @press_after(30ms, key) }
  text
}

// Closes the briefing, and then types a key every second.
pub fn after_typing(keys: Str) -> (App, Text) {
  var player = Player()
  text = player.type_slowly("\r{keys}")
  (player.app, text)
}

// A key of each kind, for tests that press them at random.
pub table Tap | key: Str {
  east        | "d"
  west        | "a"
  north       | "w"
  south       | "s"
  wait        | " "
  enter       | "\r"
  help        | "?"
  quit        | "q"
  pencil      | "p"
  look        | "2"
  long        | "t"
}
