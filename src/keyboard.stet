// Holds back the front of an escape sequence until its end arrives, however late. term_ui gives up
// after 50 ms, and would take the rest for typing, so that Up would end in a capital A.

const escape: u8 = 0x1b

// An Escape with nothing behind it for this long is a key, and not Alt.
const time_for_alt = 50ms

// The Escape key in kitty's protocol, which term_ui can't take for the front of anything.
const escape_key = "\x1b[27u"

pub type Keyboard {
  front: List<u8> = [],  // Escape, perhaps with [ or O, and then digits and semicolons
  last_arrival: MonotonicTime? = none,
  has_escaped: Bool = false,  // whether the Escape in `front` has been passed on as a key
}

pub fn Keyboard.new() -> Keyboard { Keyboard {} }

// Takes what the terminal has sent, and returns the bytes that can be passed on.
pub fn Keyboard.push(edit self, bytes: [u8], now: MonotonicTime) -> List<u8> {
  var keys = List<u8>()
  for byte in bytes {
    is_late = @last_arrival is some(time) and now - time >= time_for_alt
    @last_arrival = now
    if @is_continued_by(byte) {
      @front.push(byte)
    } else if @front.size > 1 and byte is '@'..='~' {
      keys += @take_front() + [byte]
    } else {
      // A late byte is a key of its own. A prompt one makes Alt, or some other kind of sequence.
      if is_late { keys += @take_escape() }
      front = @take_front()
      if not is_late { keys += front }
      if byte == escape { @front.push(byte) } else { keys.push(byte) }
    }
  }

  keys
}

fn Keyboard.is_continued_by(self, byte: u8) -> Bool {
  match @front.size {
    0 => false
    1 => byte is '[' | 'O'
    else => byte is '0'..='9' | ';'
  }
}

fn Keyboard.take_front(edit self) -> List<u8> {
  @has_escaped = false
  replace(edit @front, [])
}

// When to call `take_escape` if nothing more arrives, or none if no Escape is waiting.
pub fn Keyboard.escape_time(self) -> MonotonicTime? {
  if @front.size != 1 or @has_escaped { return none }
  (try @last_arrival) + time_for_alt
}

// Passes on a waiting Escape as a key. It may still turn out to begin a sequence.
pub fn Keyboard.take_escape(edit self) -> List<u8> {
  if @escape_time() is none { return [] }
  @has_escaped = true
  copy escape_key.bytes
}
