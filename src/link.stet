// Has the terminal confirm that it got a frame, by asking it where its cursor is. The answers come
// in among the keys, and have to be kept from term_ui and from the shell. There are three pieces:
// - RequestTracker matches answers to requests, and does no input or output.
// - CursorRequests lets the view ask for a confirmation, and see whether it has come.
// - AnswerFilter stands between term_ui and the terminal, and passes on only the keys.
import screen_io { ScreenIo }
import tasks
import extra/tui { Event, Receipt }
import ./keyboard { Keyboard }
import ./layout
import ./timing { Delivery, Confirmations }

// How much longer an Escape waits if it's the very first thing that the terminal sends.
const time_for_first_escape = 200ms

// How long to wait for an answer that may never come, before the shell gets the terminal back.
const patience = 1.5s

const ctrl_c: u8 = 3

// The view waits for a confirmation, which is asked for at the start and after each turn. Its
// answer is lost if the shell reads it, and wrong if the window shrank first. The answer to a
// reminder makes up for that, but the view doesn't have to wait for one.
pub type Purpose = confirmation | reminder

data Request { receipt: Receipt, purpose: Purpose }

// What has been asked of the terminal, and what has come back.
pub type RequestTracker {
  keyboard: Keyboard = Keyboard(),
  display: tui.Display = tui.Display.new(tui.Modes {}),  // only for making receipts
  unanswered: List<Request> = [],
  last_answer: Event? = none,
  has_answered: Bool = false,
  has_sent_keys: Bool = false,
}

// The program's one tracker, which the tasks that read and draw both use.
pub shared port SharedTracker = RequestTracker {
  request,
  receive,
  delivery,
  is_owed,
  escape_time,
  take_escape,
}

pub fn RequestTracker.new() -> RequestTracker { RequestTracker {} }

// Returns what to write, to have the terminal confirm all that was written before it.
pub fn RequestTracker.request(edit self, purpose: Purpose, columns: Int, rows: Int) -> Text {
  size = (min(columns, layout.screen_columns), min(rows, layout.screen_rows))
  _ = @display.draw(tui.Frame.new(size))
  receipt = @display.request_receipt() else return ""
  @unanswered.push(Request { receipt, purpose })
  receipt.request
}

// Takes what the terminal has sent, and returns the keys in it.
pub fn RequestTracker.receive(edit self, bytes: [u8], now: MonotonicTime) -> List<u8> {
  input = @keyboard.push(bytes, now)
  for answer in input.answers {
    previous = replace(edit @last_answer, answer) else continue
    at = @unanswered.find_where(request => request.is_met_by(previous, answer)) else continue

    // Answers come in order, so none is still to come for an earlier request.
    @unanswered.remove_range(0, at + 1)
    @has_answered = true
  }

  if not input.keys.is_empty() { @has_sent_keys = true }
  input.keys
}

// A request moves the cursor twice, and asks where it is each time. The first answer has to be the
// frame's far corner, which shows that the window held all of it. That's the same every time, so
// the second is a place that changes with each request, and an old answer can't pass for a new one.
fn Request.is_met_by(self, first: Event, second: Event) -> Bool {
  var receipt = @receipt
  receipt.handle_event(first)
  receipt.handle_event(second)
  receipt.is_confirmed()
}

pub fn RequestTracker.delivery(self) -> Delivery {
  if not @has_answered { return :never_answered }
  if @unanswered.any(request => request.purpose == :confirmation) { :waiting } else { :confirmed }
}

// Whether an answer is sure to come.
pub fn RequestTracker.is_owed(self) -> Bool { @has_answered and not @unanswered.is_empty() }

// An Escape may begin an answer, so while one is owed, only the next byte can show that it's a key.
pub fn RequestTracker.escape_time(self) -> MonotonicTime? {
  if @is_owed() { return none }
  time = try @keyboard.escape_time()
  if @has_answered or @has_sent_keys { time } else { time + time_for_first_escape }
}

pub fn RequestTracker.take_escape(edit self) -> List<u8> { @keyboard.take_escape() }

pub fn ask(purpose: Purpose) {
  (columns, rows) = ScreenIo.size()
  ScreenIo.write(SharedTracker.request(purpose, columns, rows))
}

fn remind() {
  if SharedTracker.is_owed() { ask(:reminder) }
}

// Takes every answer that's still to come, so that none reaches the shell. A terminal that has
// never answered may just be slow, so it gets a moment from when it was first asked.
pub fn wait_for_answers_at_quit(first_asked: MonotonicTime) {
  tasks.limit_waits(first_asked + patience - Clock.monotonic(), () => {
    drop_input_while(() => SharedTracker.delivery() == :never_answered)
  })

  drop_input_until_answered()
}

// For Ctrl-C and Ctrl-Z, which have to work even if the terminal has stopped answering.
pub fn wait_briefly_for_answers() {
  tasks.limit_waits(patience, () => drop_input_until_answered())
}

fn drop_input_until_answered() {
  remind()
  drop_input_while(() => SharedTracker.is_owed())
}

// Ctrl-C, a signal or the end of the input stops this too.
fn drop_input_while(is_waiting: fn() -> Bool) {
  while is_waiting() {
    (input, change) = tasks.race(() => ScreenIo.read(4096), () => ScreenIo.wait_for_resize())
    if input is :bytes(bytes) {
      if SharedTracker.receive(bytes, Clock.monotonic()).has(ctrl_c) { return }
    } else if change is not :resized {
      return
    }

    if change is :resized { remind() }
  }
}

pub data CursorRequests {}

pub CursorRequests is Confirmations {
  fn ask(self) { ask(:confirmation) }

  fn delivery(self) -> Delivery { SharedTracker.delivery() }
}

pub data AnswerFilter {}

pub AnswerFilter is ScreenIo {
  forward size, palette, is_full_screen, hold, release, write, wait_for_resize

  // With `ScreenIo.draw`, term_ui would run its timers while a frame waits for a stalled terminal.
  // `write` holds them up. So a turn's request goes out behind its frame, and on a terminal that
  // never answers, the pause can't start until the frame has been taken. While an answer is owed,
  // each change to the screen also asks again, in case that answer was lost.
  fn draw(self, text: Str) -> ScreenIo.draw {
    ScreenIo.write(text)
    if not text.is_empty() { remind() }
    :done
  }

  fn read(self, max_bytes: Size) -> ScreenIo.read {
    limit = if SharedTracker.escape_time() is some(time) {
      time - Clock.monotonic()
    } else {
      forever
    }

    match tasks.limit_waits(limit, () => ScreenIo.read(max_bytes)) {
      :bytes(bytes) => :bytes(SharedTracker.receive(bytes, Clock.monotonic()))
      :timed_out | :canceled if not tasks.is_canceled() => :bytes(SharedTracker.take_escape())
      other => other
    }
  }

  fn suspend(self) -> ScreenIo.suspend {
    wait_briefly_for_answers()
    ScreenIo.suspend()
  }
}
