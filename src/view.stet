// The view that term_ui runs, which joins the keys, the timing and the layout.
import colors { ColorSupport }
import extra/term_ui as ui
import ./app { App }
import ./keys
import ./layout { screen_columns, screen_rows }
import ./timing

// This runs again after every key, so it changes the state only at a key and at timers.
pub fn show(edit app: App, palette: ColorSupport = :true_color) {
  timing.start_over_at_first_answer(edit app)
  ui.with_size((columns, rows) => {
    fits = columns >= screen_columns and rows >= screen_rows
    ui.intercept_keys(event => {
      :key(key, :plain) = event else return false
      keys.press(edit app, keys.without_caps(key), fits)
      true
    })

    if fits {
      if app.mode is not :briefing(_) { timing.note_when_shown(edit app) }
      ui.canvas((edit frame) => {
        (left, top) = ((columns - screen_columns) / 2, (rows - screen_rows) / 2)
        frame.put_frame(left, top, layout.screen(app, palette))
      })
    } else {
      ui.text(layout.notice_when_small(app))
    }
  })
}
