// Reads parts of a screen of 80 by 24, for tests.
import extra/tui { Frame }

pub table Line | row: Size {
  top          | 0
  heat         | 20
  advice       | 21
  bottom       | 23
}

pub fn line_of(screen: Str, line: Line) -> Text { screen.lines()[line.row].trim() }

pub fn single_spaced(text: Str) -> Text { text.words().list().join(" ") }

// Her column and row on the map.
pub fn her_place(screen: Str) -> (Int, Int) {
  for row, line in screen.lines()[1..20] {
    if line.char_list().find('@') is some(at) { return (at / 3, row) }
  }

  panic("she isn't on the map")
}

// A row of the map from this column on, as its symbols without their ages.
pub fn symbols(frame: Frame, row: Int, from: Int = 0) -> Text {
  line = frame.text().lines()[1 + row].pad_end(80).char_list()
  List.filled_by(26 - from, i => "{line[1 + 3 * (from + i)]}").join("")
}

pub fn ages(frame: Frame) -> List<List<Char>> {
  frame.text().lines()[1..20].map(line => line.char_list().filter(c => c is '₀'..='₉'))
}

pub fn is_underlined(frame: Frame, row: Int, column: Int) -> Bool {
  styles = frame.runs()[1 + row].flat_map(run => List.filled(run.text.char_count(), run.style))
  styles[1 + 3 * column].underline
}
