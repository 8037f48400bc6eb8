// A terminal for tests, which shows the program's output and answers its requests as xterm does.
import tasks
import extra/tui
import server/scenarios { HostProcess, start_command }

const tick = 10ms

pub data Xterm {
  program: HostProcess,
  pane: tui.Pane = tui.Pane.new(80, 24, 0),
  screens: List<Text> = [],  // all that it has shown
  answers: Bool = true,
  is_stalled: Bool = false,
  lag: Duration = 0s,        // how long the output takes to reach it
  byte_time: Duration = 0s,  // how long each byte of its answers and keys takes to get back
  in_flight: Deque<(MonotonicTime, List<u8>)> = Deque(),
  taken: Size = 0,
  to_send: List<u8> = [],
}

pub fn Xterm.new(seed: Int) -> Xterm {
  Xterm { program: start_command("--seed {seed}", has_terminal: true) }
}

pub fn Xterm.screen(self) -> Text { @pane.frame(0).text() }

pub fn Xterm.run_for(edit self, time: Duration) {
  end = Clock.monotonic() + time
  while Clock.monotonic() < end {
    count = if @byte_time == 0s { @to_send.size } else { min(@to_send.size, 1) }
    if count > 0 and @program.exit_code() is none {
      @program.type_bytes(@to_send[..count])
      @to_send.remove_range(0, count)
    }

    _ = tasks.sleep(max(tick, @byte_time))
    @take_output()
  }
}

fn Xterm.take_output(edit self) {
  output = @program.terminal_output()
  if output.size > @taken {
    @in_flight.push_back((Clock.monotonic() + @lag, copy output.bytes[@taken..]))
    @taken = output.size
  }

  while not @is_stalled and @in_flight.first() is some((due, bytes)) and due <= Clock.monotonic() {
    answer = @pane.push(bytes)
    @screens.push(@screen())
    if @answers { @to_send.extend(answer) }
    _ = @in_flight.pop_front()
  }
}

// Presses each of these keys, and lets this much time pass after it.
pub fn Xterm.press(edit self, keys: Str, pause: Duration = 500ms) {
  for key in keys.chars {
    @to_send.extend("{key}")
    @run_for(pause)
  }
}
