// A fake terminal for the real main, which a test gets by saying `with main`. Time is simulated, so
// waiting takes no time.
import sockets { FakeSignals }
import system { FakeEnv, FakeLog, FakeStdin, FakeStdout }
import unix { FakeTerminal }
import extra/tui

with Env = FakeEnv { vars: Map(), arguments: ["--seed", "1"] },
  Log = FakeLog.new(),
  Signals = FakeSignals.new(),
  Stdin = FakeStdin { input: [], stays_open: true },
  Stdout, Console = FakeStdout.new(),
  Terminal = FakeTerminal.new()

// What the terminal showed just before the program gave it back.
pub fn last_frame() -> tui.Frame {
  var pane = tui.Pane.new(u16(Terminal.columns), u16(Terminal.rows), 0)
  _ = pane.push(Stdout.out.cut_bytes("\x1b[?1049l").0)
  pane.frame(0)
}

pub fn last_screen() -> Text { last_frame().text() }

pub fn one_at_a_time(keys: Str) -> List<Text> { keys.char_list().map(key => "{key}") }

// Closes the briefing, and sends a burst of keys after each gap. Returns the last screen.
pub fn screen_after(seed: Int, bursts: [Text], gap: Duration = 500ms) -> Text {
  run_as_written()
  Env.arguments = ["--seed", "{seed}"]
  Stdin.after(500ms, "\r")
  for i, burst in bursts { Stdin.after(500ms + gap * (i + 1), burst) }
  Stdin.after(1s + gap * bursts.size, "\x03")
  expect main() == 130
  last_screen()
}

// The last screen, once these keys have been pressed one at a time on crater 0.
pub fn on_crater_0(keys: Str) -> tui.Frame {
  Stdout.out.clear()
  _ = screen_after(0, one_at_a_time(keys))
  last_frame()
}
