// What passes between term_ui and the terminal.
import screen_io { ScreenIo }
import tasks
import ./keyboard { Keyboard }

pub shared port Keys = Keyboard { push, escape_time, take_escape }

pub data Link {}

pub Link is ScreenIo {
  forward size, palette, is_full_screen, hold, release, write, wait_for_resize, suspend

  // term_ui runs its timers even while a frame waits for a stalled terminal. This makes them wait
  // too, since the view counts on them to say that a warning has been shown.
  fn draw(self, text: Str) -> ScreenIo.draw {
    ScreenIo.write(text)
    :done
  }

  fn read(self, max_bytes: Size) -> ScreenIo.read {
    limit = if Keys.escape_time() is some(time) { time - Clock.monotonic() } else { forever }
    match tasks.limit_waits(limit, () => ScreenIo.read(max_bytes)) {
      :bytes(bytes) => :bytes(Keys.push(bytes, Clock.monotonic()))
      :timed_out | :canceled if not tasks.is_canceled() => :bytes(Keys.take_escape())
      other => other
    }
  }
}
