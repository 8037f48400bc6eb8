// Puts the screen together, from the map and the lines around it or from the briefing.
import colors { ColorSupport }
import extra/tui { Frame, Run }
import ./app { App, StopReason }
import ./briefing
import ./chart
import ./grid
import ./status

pub const screen_columns = 80
pub const screen_rows = 24

const quit_question = "Give up this game? Press y to quit, or Space to go on."

table stop_notice(reason: StopReason) -> Str {
  :heat => "You flinch from the heat. Press Enter to do it anyway."
  :dam  => "You stop short of a dam. Press Enter to go on anyway."
  :fall => "You stop after your fall. Press Enter to go on anyway."
}

pub fn notice_when_small(app: App) -> Text {
  if app.mode == :quitting { return quit_question }
  "Make the window at least {screen_columns} by {screen_rows}, or press q to quit."
}

pub fn screen(app: App, palette: ColorSupport) -> Frame {
  var frame = Frame.new((screen_columns, screen_rows))
  if app.mode is :briefing(page) {
    briefing.draw(edit frame, page)
  } else {
    draw_game(edit frame, app, palette)
  }

  frame
}

// The longest crater number leaves 56 columns for this line.
fn key_help(app: App) -> List<Run> {
  if app.mode == :quitting { return status.warning(quit_question) }

  if app.mode is :looking_ahead(turns) {
    return status.warning(
      "Looking {turns.with_noun("turn", "turns")} ahead. Press Enter to come back."
    )
  }

  if app.stop is some(stop) { return status.warning(stop_notice(stop.reason)) }

  walk = if app.game.outcome() is none { "arrows walk  Space waits  " } else { "" }
  extra = if app.game.outcome() is not none {
    "r same crater again  n new crater  "
  } else if app.is_under_way() {
    "t dawn/dusk  "
  } else {
    "n new crater  "
  }

  status.hint("{walk}{extra}? help  q quits")
}

fn layer_for(app: App) -> chart.Layer {
  if app.mode is :looking_ahead(turns) { return :ahead(turns) }
  if app.shows_pencil { :pencil } else { :flames }
}

fn draw_game(edit frame: Frame, app: App, palette: ColorSupport) {
  frame.put_row(1, 0, status.clock(app.game))
  put_right(edit frame, 0, status.kit(app.game))
  layer = layer_for(app)
  chart.draw(edit frame, 1, 1, app.game, palette, layer)

  first_line = if app.game.outcome() is some(outcome) {
    status.verdict(app.game, outcome)
  } else {
    status.heat_line(app.game.heat())
  }

  lines = [
    first_line,
    status.news(app.game, app.news, shows_marks: layer != :flames),
    chart.legend(layer),
    key_help(app),
  ]
  for i, line in lines { frame.put_row(1, 1 + grid.rows + i, line) }
  put_right(edit frame, screen_rows - 1, status.hint("#{app.seed}"))
}

// Lines up the end of `runs` with the right edge of the map.
fn put_right(edit frame: Frame, row: Int, runs: [Run]) {
  frame.put_row(1 + chart.width - tui.row_width(runs), row, runs)
}
