import ./game { Expedition, Station }
import ./sketches { at, sketch, spurt }

fn plain(runs: [Run]) -> Text { runs.map(run => run.text).join("").trim() }

test "the line says how many sides are hot, and whether it's safe to stay" {
  expect plain(heat_line(Heat { sides: 0, is_underfoot: false })).starts_with("Cool air.")
  expect plain(heat_line(Heat { sides: 1, is_underfoot: false })).starts_with("HEAT on 1 side.")
  expect plain(heat_line(Heat { sides: 0, is_underfoot: true })).starts_with("HEAT UNDERFOOT.")
  both = plain(heat_line(Heat { sides: 2, is_underfoot: true }))
  expect both.starts_with("HEAT UNDERFOOT, and on 2 sides.")
}

test "heat knows nothing of dams, so its line only says what will burn her" {
  line = plain(heat_line(Heat { sides: each(0..=4), is_underfoot: each(false, true) }))
  for sentence in line.split_text(". ").list()[1..] { expect sentence.contains("burn you") }
}

test "the top row counts down to each change of light that comes while the game is on, and no other" {
  // Between them, these cells get dawn at every time that any does.
  start = if each(true, false) { at(3 * each(0..9), 9) } else { at(25, each(0, 2)) }
  crater = sketch(List.filled(19, "5".repeat(26)).map(line => line[..]))
  stations = [Station { instrument: :camera, cell: 1 }]
  var state = Game.new(Expedition { crater, start, exit: 0, stations })
  var rows = List<(Bool, Text)>()
  while state.outcome() is none {
    rows.push((state.memory.is_lit(start), plain(clock(state))))
    state.act(:wait)
  }

  for turn, (is_lit, row) in rows {
    if rows[turn..].find_where(later => later.0 != is_lit) is some(turns) {
      expect row.contains("   {if is_lit { "dusk" } else { "dawn" }} here in {turns}   ")
    } else {
      expect row.starts_with("Night 4 of 4   {140 - turn} turn")
    }
  }
}

test "an instrument can be snatched from a flame, at the cost of a heart" {
  crater = sketch(["555"], [spurt(1, warmth: 99)])
  stations = [Station { instrument: :gas_sampler, cell: 1 }]
  var state = Game.new(Expedition { crater, start: 0, exit: 2, stations })
  state.act(:walk(:east))
  expect plain(news(state)) == "Blue fire burns you! You pack the gas sampler. Now get out at X."
  expect plain(kit(state)).ends_with("♥♥♡")
}

test "at the exit too soon, she's told why she can't leave" {
  stations = [Station { instrument: :camera, cell: 2 }]
  var state = Game.new(Expedition { crater: sketch(["555"]), start: 0, exit: 1, stations })
  expect plain(news(state)).starts_with("The flames are a memory.")
  state.act(:walk(:east))
  expect plain(news(state)) == "Fetch every instrument first."
}

test "after a long wait, she's still told where to go, and the line fits" {
  (exit, goal) = each((1, "Now get out at X."), (0, "Fetch every instrument first."))
  stations: List<Station> = if exit == 0 { [Station { instrument: :camera, cell: 2 }] } else { [] }
  state = Game.new(Expedition { crater: sketch(["555"]), start: 0, exit, stations })
  line = plain(news(state, long_wait: each(LongWait.no_time, LongWait.passed(20, true))))
  expect line.ends_with(goal) and line.char_count() <= 78
}
