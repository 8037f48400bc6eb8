// What passes between term_ui and the terminal. To learn that the terminal has got a frame, this
// asks it where its cursor is, and keeps the answers from term_ui and from the shell.
import screen_io { ScreenIo }
import tasks
import extra/tui { Event, Receipt }
import ./keyboard { Keyboard }
import ./layout
import ./timing { Delivery, Receipts }

// How much longer an Escape waits if it's the very first thing that the terminal sends.
const time_for_first_escape = 200ms

// How long to wait for an answer that may never come, before the shell gets the terminal back.
const patience = 1.5s

const ctrl_c: u8 = 3

// An answer is lost if the shell reads it, and wrong if the window shrank first. A reminder makes
// up for that, but the view doesn't have to wait for one.
pub type Purpose = first_time | reminder

data Request { receipt: Receipt, purpose: Purpose }

// What has been asked of the terminal, and what has come back.
pub type Exchange {
  keyboard: Keyboard = Keyboard(),
  display: tui.Display = tui.Display.new(tui.Modes {}),  // only for making receipts
  unanswered: List<Request> = [],
  last_answer: Event? = none,
  has_answered: Bool = false,
  has_sent_keys: Bool = false,
}

pub shared port Line = Exchange { request, receive, delivery, is_owed, escape_time, take_escape }

pub fn Exchange.new() -> Exchange { Exchange {} }

// Returns what to write, to have the terminal confirm all that was written before it.
pub fn Exchange.request(edit self, purpose: Purpose, columns: Int, rows: Int) -> Text {
  size = (min(columns, layout.screen_columns), min(rows, layout.screen_rows))
  _ = @display.draw(tui.Frame.new(size))
  receipt = @display.request_receipt() else return ""
  @unanswered.push(Request { receipt, purpose })
  receipt.request
}

// Takes what the terminal has sent, and returns the keys in it.
pub fn Exchange.receive(edit self, bytes: [u8], now: MonotonicTime) -> List<u8> {
  input = @keyboard.push(bytes, now)
  for answer in input.answers {
    previous = replace(edit @last_answer, answer) else continue
    at = @unanswered.find_where(request => request.is_met_by(previous, answer)) else continue

    // Answers come in order, so none is still to come for an earlier request.
    @unanswered.remove_range(0, at + 1)
    @has_answered = true
  }

  if not input.keys.is_empty() { @has_sent_keys = true }
  input.keys
}

// A receipt takes two answers in a row.
fn Request.is_met_by(self, first: Event, second: Event) -> Bool {
  var receipt = @receipt
  receipt.handle_event(first)
  receipt.handle_event(second)
  receipt.is_confirmed()
}

pub fn Exchange.delivery(self) -> Delivery {
  if not @has_answered { return :never_answered }
  if @unanswered.any(request => request.purpose == :first_time) { :waiting } else { :confirmed }
}

// Whether an answer is sure to come.
pub fn Exchange.is_owed(self) -> Bool { @has_answered and not @unanswered.is_empty() }

// An Escape may begin an answer, so while one is owed, only the next byte can show that it's a key.
pub fn Exchange.escape_time(self) -> MonotonicTime? {
  if @is_owed() { return none }
  time = try @keyboard.escape_time()
  if @has_answered or @has_sent_keys { time } else { time + time_for_first_escape }
}

pub fn Exchange.take_escape(edit self) -> List<u8> { @keyboard.take_escape() }

pub fn ask(purpose: Purpose) {
  (columns, rows) = ScreenIo.size()
  ScreenIo.write(Line.request(purpose, columns, rows))
}

fn remind() {
  if Line.is_owed() { ask(:reminder) }
}

// Takes every answer that's still to come, so that none reaches the shell. A terminal that has
// never answered may just be slow, so it gets a moment from when it was first asked.
pub fn take_all_answers(first_asked: MonotonicTime) {
  tasks.limit_waits(first_asked + patience - Clock.monotonic(), () => {
    drop_input_while(() => Line.delivery() == :never_answered)
  })

  take_owed_answers()
}

// For Ctrl-C and Ctrl-Z, which have to work even if the terminal has stopped answering.
pub fn take_prompt_answers() { tasks.limit_waits(patience, () => take_owed_answers()) }

fn take_owed_answers() {
  remind()
  drop_input_while(() => Line.is_owed())
}

// Ctrl-C, a signal or the end of the input stops this too.
fn drop_input_while(is_waiting: fn() -> Bool) {
  while is_waiting() {
    (input, change) = tasks.race(() => ScreenIo.read(4096), () => ScreenIo.wait_for_resize())
    if input is :bytes(bytes) {
      if Line.receive(bytes, Clock.monotonic()).has(ctrl_c) { return }
    } else if change is not :resized {
      return
    }

    if change is :resized { remind() }
  }
}

pub data Link {}

pub Link is Receipts {
  fn ask(self) { ask(:first_time) }

  fn delivery(self) -> Delivery { Line.delivery() }
}

pub Link is ScreenIo {
  forward size, palette, is_full_screen, hold, release, write, wait_for_resize

  // term_ui runs its timers even while a frame waits for a stalled terminal. This makes them wait
  // too, since the view counts on them to say that a warning has been shown.
  fn draw(self, text: Str) -> ScreenIo.draw {
    ScreenIo.write(text)
    if not text.is_empty() { remind() }
    :done
  }

  fn read(self, max_bytes: Size) -> ScreenIo.read {
    limit = if Line.escape_time() is some(time) { time - Clock.monotonic() } else { forever }
    match tasks.limit_waits(limit, () => ScreenIo.read(max_bytes)) {
      :bytes(bytes) => :bytes(Line.receive(bytes, Clock.monotonic()))
      :timed_out | :canceled if not tasks.is_canceled() => :bytes(Line.take_escape())
      other => other
    }
  }

  fn suspend(self) -> ScreenIo.suspend {
    take_prompt_answers()
    ScreenIo.suspend()
  }
}
