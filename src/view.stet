// What the screen shows, and what each key does.
import extra/term_ui as ui
import extra/tui { Frame, Key }
import ./app { App }
import ./chart
import ./game { Action }
import ./grid
import ./status

const screen_columns = 80
const screen_rows = 24

table action_for(key: Key) -> Action? {
  :up or :char('w') or :char('k')    => :walk(:north)
  :right or :char('d') or :char('l') => :walk(:east)
  :down or :char('s') or :char('j')  => :walk(:south)
  :left or :char('a') or :char('h')  => :walk(:west)
  :char(' ') or :char('.')           => :wait
  else                               => none
}

// This runs again after every key, so it changes the state only in `press`.
pub fn show(edit app: App) {
  ui.with_size((columns, rows) => {
    // She mustn't walk while the warning of heat is off the screen.
    fits = columns >= screen_columns and rows >= screen_rows
    ui.intercept_keys(event => {
      :key(key, :plain) = event else return false
      if key == :char('q') { ui.quit() } else if fits { press(edit app, key) }
      true
    })

    if fits {
      ui.canvas((edit frame) => {
        (left, top) = ((columns - screen_columns) / 2, (rows - screen_rows) / 2)
        frame.put_frame(left, top, game_screen(app))
      })
    } else {
      ui.text("Make the window at least {screen_columns} by {screen_rows}, or press q to quit.")
    }
  })
}

fn press(edit app: App, key: Key) {
  if action_for(key) is some(action) { app.act(action) }
}

fn game_screen(app: App) -> Frame {
  var frame = Frame.new((screen_columns, screen_rows))
  kit = status.kit(app.game)
  frame.put_row(1, 0, status.clock(app.game))
  frame.put_row(1 + chart.width - tui.row_width(kit), 0, kit)
  chart.draw(edit frame, 1, 1, app.game)

  first_line = if app.game.outcome() is some(outcome) {
    status.verdict(app.game, outcome)
  } else {
    status.heat_line(app.game.heat())
  }

  lines = [
    first_line,
    status.news(app.game),
    chart.legend(),
    status.hint("arrows walk   Space waits   q quits"),
  ]
  for i, line in lines { frame.put_row(1, 1 + grid.rows + i, line) }
  frame
}
