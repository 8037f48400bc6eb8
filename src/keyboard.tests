test "an Escape is passed on once, however soon answers follow it" {
  var keyboard = Keyboard()
  start = Clock.monotonic()
  first = keyboard.push("\x1b", start)
  rest = keyboard.push("\x1b[24;80R\x1b[2;1R", start + each(0s, 20ms, 1s))
  expect rest.answers == [:answer(79, 23), :answer(0, 1)]
  expect (first.keys + rest.keys + keyboard.take_escape()).count(byte => byte == escape) == 1
}
