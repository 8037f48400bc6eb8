// Escape, and the keys whose sequences arrive in pieces.
import ./main { last_screen, one_at_a_time, screen_after }
import ./screens { her_place }

with main

test "an Escape is passed on once, however soon answers follow it" {
  var keyboard = Keyboard()
  start = Clock.monotonic()
  first = keyboard.push("\x1b", start)
  rest = keyboard.push("\x1b[24;80R\x1b[2;1R", start + each(0s, 20ms, 1s))
  expect rest.answers == [:answer(79, 23), :answer(0, 1)]
  expect (first.keys + rest.keys + keyboard.take_escape()).count(byte => byte == escape) == 1
}

// Her place on crater 0, after a d and then these bursts.
fn place_after(bursts: [Text], gap: Duration) -> (Int, Int) {
  Stdout.out.clear()
  her_place(screen_after(0, ["d"] + bursts, gap))
}

test "an arrow that arrives in pieces walks its own way" {
  (front, rest, place) = each(
    ("\x1b", "[A", (1, 8)),
    ("\x1b", "OA", (1, 8)),
    ("\x1b[", "A", (1, 8)),
    ("\x1b", "[D", (0, 9)),
  )

  expect place_after([front, rest], gap: each(80ms, 200ms)) == place
}

test "a plain A, or an a some time after Escape, walks west" {
  expect place_after(["A"], gap: 200ms) == (0, 9)
  expect place_after(["\x1b", "a"], gap: each(80ms, 200ms)) == (0, 9)
}

test "however its bytes are spread out, a key's sequence does just what it does whole" {
  // Both forms of each arrow, and keys that do nothing but whose parts would walk or look ahead.
  sequences =
    "[C OC [A OA [D [B OD OB OC [1;2A [1;5D [H OH OS [15~ [3~ [A".words().map(rest => "\x1b{rest}")
  cut = each(0..6)  // 0 is for a gap after every byte.
  pieces = sequences.flat_map(sequence => if cut == 0 {
    one_at_a_time(sequence)
  } else {
    [sequence.first_bytes(cut), sequence.last_bytes(max(sequence.size - cut, 0))]
      .map(piece => "{piece}")
      .filter(piece => not piece.is_empty())
  })

  whole = screen_after(0, sequences)
  Stdout.out.clear()
  expect screen_after(0, pieces, gap: each(30ms, 80ms, 3s)) == whole
  expect whole.contains("130 turns left")
}

test "Escape alone is still a key within a tenth of a second, and Alt and a letter is still none" {
  run_as_written()
  (keys, is_closed) = each(("\x1b", true), ("\x1b\x1b", true), ("\x1bd", false))
  Stdin.after(1s, "\r?")
  Stdin.after(2s, keys)
  Signals.after(2.1s, :term)
  _ = main.main()
  expect last_screen().contains("140 turns left") == is_closed
}

test "the front of a sequence that never ends doesn't swallow Space or Ctrl-C" {
  front = each("\x1b", "\x1b[", "\x1bO", "\x1b[1;")
  expect screen_after(0, [front, " ", "d", front]).contains("138 turns left")
}

test "a paste is never played, even if its markers arrive in pieces" {
  pieces: List<Text> = ["\x1b", "[20", "0~dd\x1b", "d\x1b[", "201~", "d"]
  expect screen_after(0, pieces, gap: each(10ms, 200ms, 3s)).contains("139 turns left")
}
