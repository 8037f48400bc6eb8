// Sorts what the terminal sends into keys and answers. It holds back the front of an escape
// sequence until its end arrives, however late. term_ui gives up after 50 ms, and would take the
// rest for typing, so that Up would end in a capital A.
import extra/tui { Event }

const escape: u8 = 0x1b

// An Escape with nothing behind it for this long is a key, and not Alt.
const time_for_alt = 50ms

// The Escape key in kitty's protocol, which term_ui can't take for the front of anything.
const escape_key = "\x1b[27u"

// Escape, perhaps with [ or O, and then digits and semicolons.
data Front {
  bytes: List<u8>,
  arrival: MonotonicTime,     // of its latest byte
  has_escaped: Bool = false,  // whether its Escape has been passed on as a key
}

pub type Keyboard {
  front: Front? = none,
  interrupted: Front? = none,  // the one before, since an answer can land in the middle of a key
}

// `keys` is for term_ui to read.
pub data Input { keys: List<u8> = [], answers: List<Event> = [] }

pub fn Keyboard.new() -> Keyboard { Keyboard {} }

pub fn Keyboard.push(edit self, bytes: [u8], now: MonotonicTime) -> Input {
  var input = Input {}
  for byte in bytes {
    match @front.take() {
      some(front) if front.is_continued_by(byte) => @front = Front {
        ..front,
        bytes: front.bytes + [byte],
        arrival: now,
      }
      some(front) if front.is_ended_by(byte) => @finish(front.bytes + [byte], edit input)
      unfinished => @start_afresh(unfinished, byte, now, edit input)
    }
  }

  input
}

// For the [ or O after an Escape, and then the digits and semicolons, as in an answer's "24;80".
fn Front.is_continued_by(self, byte: u8) -> Bool {
  if @bytes.size == 1 { byte is '[' | 'O' } else { byte is '0'..='9' | ';' }
}

// For the last byte of a sequence, such as the A of Up or the R of an answer.
fn Front.is_ended_by(self, byte: u8) -> Bool { @bytes.size > 1 and byte is '@'..='~' }

// A whole sequence is either an answer, after which any key that it interrupted goes on, or a key.
fn Keyboard.finish(edit self, sequence: [u8], edit input: Input) {
  if answer_in(sequence) is some(answer) {
    input.answers.push(answer)
    @front = @interrupted.take()
  } else {
    input.keys += sequence
  }
}

// For a plain key, or the Escape that begins a sequence. Either breaks off an `unfinished` one.
fn Keyboard.start_afresh(
  edit self,
  unfinished: Front?,
  byte: u8,
  now: MonotonicTime,
  edit input: Input,
) {
  if unfinished is some(front) { input.keys += front.keys_ahead_of(now) }
  @interrupted = unfinished.map(front => Front { ..front, has_escaped: true })
  if byte == escape {
    @front = Front { bytes: [byte], arrival: now }
  } else {
    input.keys.push(byte)
  }
}

fn Front.may_be_escape(self) -> Bool { @bytes.size == 1 and not @has_escaped }

// What to pass on ahead of a byte that doesn't go on with this. A prompt one makes Alt, or some
// other kind of sequence, and a late one is a key of its own.
fn Front.keys_ahead_of(self, now: MonotonicTime) -> [u8] {
  is_prompt = now - @arrival < time_for_alt
  if @may_be_escape() {
    return if is_prompt { @bytes } else { escape_key.bytes }
  }

  if is_prompt and @bytes.size > 1 { @bytes } else { [] }
}

fn answer_in(sequence: [u8]) -> Event? {
  var parser = tui.InputParser.new(sequence.size)
  parser.push(sequence)
  event = try parser.next()
  if event is :answer(_, _) { event } else { none }
}

// When to call `take_escape` if nothing more arrives, or none if no Escape is waiting.
pub fn Keyboard.escape_time(self) -> MonotonicTime? {
  front = try @front
  if front.may_be_escape() { front.arrival + time_for_alt } else { none }
}

// Passes on a waiting Escape as a key. It may still turn out to begin a sequence.
pub fn Keyboard.take_escape(edit self) -> List<u8> {
  edit front = @front else return []
  if not front.may_be_escape() { return [] }
  front.has_escaped = true
  copy escape_key.bytes
}
