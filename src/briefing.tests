// What the briefing says, and the keys that open, turn and close it.
import ./player { Player, after_typing }

test "each page fits between the title and the bottom line, with a margin" {
  lines = each(rules, pencil_rules).lines()
  expect lines.size <= 21 and lines.all(line => line.char_count() <= 77)
}

test "the briefing comes first and at ?, and the key that closes it takes no turn" {
  var player = Player()
  expect player.press("")
    .contains("Arrows, WASD or HJKL walk. Space waits. ? shows this page, and q quits.")
  expect player.press("d").contains("140 turns left")
  expect player.press("d?").contains("BLUE FIRE, GRAY GROUND")
  expect player.press("d").contains("139 turns left")
}

test "? turns to the briefing's second page, which any key closes without taking a turn" {
  var player = Player()
  expect player.press("").contains("Or press ? to read about the pencil.")
  page = player.press("?")
  expect page.lines()[2].trim().starts_with("THE PENCIL") and page.contains("LOOK AHEAD")
  expect page.contains("Neither p nor a digit takes a turn.") and page.contains("Press any key")
  expect player.press(each("d", "?", "p", "2", "n", "\r")) == after_typing("").1
  expect player.press("?").contains("Or press ? to read about the pencil.")
}

test "the briefing says how far an old flame has moved" {
  var player = Player()
  page = player.press("").lines().map(line => line.trim()).join(" ")
  expect page.contains(`half its age, rounded up at "creep in 2" and down at "creep in 1"`)
}

test "the briefing says when time runs out" {
  var player = Player()
  page = player.press("").lines().map(line => line.trim()).join(" ")
  expect page.contains(
    "Time runs out when the fifth dawn reaches the west rim, before the exit sees"
  )
}

test "the briefing explains t" {
  var player = Player()
  expect player.press("").lines()[6].trim()
    == "t waits till dawn or dusk here, or heat underfoot, but not twice in a row."
}
