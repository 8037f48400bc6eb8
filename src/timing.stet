// When a turn counts as shown. Until it does, she flinches from whatever the heat threatens.
import extra/term_ui as ui
import ./app { App }

// A frame counts as shown this long after the terminal has confirmed it, or after it's sent if the
// terminal has never answered.
const time_to_show = 50ms

// Whether the terminal has got all that was drawn before it was last asked.
pub type Delivery = never_answered | waiting | confirmed

// Asks the terminal to confirm all that has been drawn so far, and says whether it has.
pub port Confirmations {
  ask()
  delivery() -> Delivery
}

// A slow terminal's first answer shows that the pause alone wasn't enough.
pub fn start_over_at_first_answer(edit app: App) {
  if ui.has_changed("answers", "{Confirmations.delivery() != :never_answered}") {
    app.shown_time = none
  }
}

// Keys that arrive together are drawn as one frame, and a timer fires only after that frame. But it
// counts from when the keys were read, however long they took, so the pause has a timer of its own.
pub fn note_when_shown(edit app: App) {
  time = app.game.memory.time
  turn = "{time} of game {app.restarts}"
  if ui.after("sent {turn}", 1ms) {
    app.sent_time = time
    Confirmations.ask()
  }

  delivery = Confirmations.delivery()
  if app.sent_time != time or delivery == :waiting { return }
  if ui.after("shown {turn}, {delivery}", time_to_show) { app.shown_time = time }
}
