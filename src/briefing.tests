test "each page fits between the title and the bottom line, with a margin" {
  lines = each(rules, pencil_rules).lines()
  expect lines.size <= 21 and lines.all(line => line.char_count() <= 77)
}
