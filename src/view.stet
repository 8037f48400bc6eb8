// What the screen shows, and what each key does.
import extra/term_ui as ui
import extra/tui { Key }
import ./app { App }
import ./chart
import ./game { Action }

table action_for(key: Key) -> Action? {
  :up or :char('w') or :char('k')    => :walk(:north)
  :right or :char('d') or :char('l') => :walk(:east)
  :down or :char('s') or :char('j')  => :walk(:south)
  :left or :char('a') or :char('h')  => :walk(:west)
  :char(' ') or :char('.')           => :wait
  else                               => none
}

// This runs again after every key, so it changes the state only in `press`.
pub fn show(edit app: App) {
  ui.intercept_keys(event => {
    :key(key, :plain) = event else return false
    press(edit app, key)
    true
  })

  ui.canvas((edit frame) => chart.draw(edit frame, 1, 1, app.game))
}

fn press(edit app: App, key: Key) {
  if key == :char('q') { ui.quit() }
  if action_for(key) is some(action) { app.act(action) }
}
