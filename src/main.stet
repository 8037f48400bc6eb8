// bluefire [--seed N]
//
// Blue Fire, Gray Ground: a game of crossing a sulfur crater by day and by night.
import cli
import io
import screen_io { ScreenIo }
import terminal
import extra/term_ui as ui
import ./app { App }
import ./link { AnswerFilter, CursorRequests, RequestTracker }
import ./timing
import ./view

// Cross a sulfur crater where daylight hides the flames, and darkness hides the ground.
data Options {
  seed: Int?,  // play crater N, and not a random one
}

Options is cli.Cli { seed as "--seed N" }

// How long the program has to finish after a signal such as SIGTERM.
const time_to_stop = 5s

// Takes over the terminal, runs the view until it ends, and then puts the terminal back.
fn run_on_screen(edit app: App) -> ui.Ending {
  palette = terminal.palette(:output)
  (ending, received) = terminal.full_screen(time_to_stop, screen => with ScreenIo = screen.io() {
    with link.SharedTracker = RequestTracker(),
        timing.Confirmations = CursorRequests {},
        ScreenIo = AnswerFilter {} {
      // This goes first, so that its answer is ahead of any key that she presses at the briefing.
      link.ask(:confirmation)
      first_asked = Clock.monotonic()
      outcome = ui.run(
        edit app,
        ui.Options { uses_mouse: false },
        (edit draft, edit provider) => with ui.View = edit provider {
          view.show(edit draft, palette)
        },
      )

      if outcome is :quit {
        link.wait_for_answers_at_quit(first_asked)
      } else {
        link.wait_briefly_for_answers()
      }

      outcome
    }
  })

  // If a signal stopped the program, it exits by that signal once main has returned.
  if received is some(signal) { Signals.exit_with_signal(signal) }
  ending
}

fn main() -> u8 {
  options = cli.read<Options>("bluefire") catch e { return cli.report(e) }
  var state = App.new(options.seed else app.random_seed())
  ending = run_on_screen(edit state) catch e {
    return io.report(1, "bluefire: can't use the terminal: {e}")
  }

  match ending {
    :quit => 0
    :interrupted => 130  // as a shell reports Ctrl-C
  }
}
