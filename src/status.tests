import random
import ./game { Action, Expedition, Station }
import ./grid { Direction }
import ./sketches { at, game_in, sketch, spurt }

fn plain(runs: [Run]) -> Text { runs.map(run => run.text).join("").trim() }

test "the line says how many sides are hot, and whether it's safe to stay" {
  expect plain(heat_line(Heat { sides: 0, is_underfoot: false })).starts_with("Cool air.")
  expect plain(heat_line(Heat { sides: 1, is_underfoot: false })).starts_with("HEAT on 1 side.")
  expect plain(heat_line(Heat { sides: 0, is_underfoot: true })).starts_with("HEAT UNDERFOOT.")
  both = plain(heat_line(Heat { sides: 2, is_underfoot: true }))
  expect both.starts_with("HEAT UNDERFOOT, and on 2 sides.")
}

test "heat knows nothing of dams, so its line only says what will burn her" {
  line = plain(heat_line(Heat { sides: each(0..=4), is_underfoot: each(false, true) }))
  for sentence in line.split_text(". ").list()[1..] { expect sentence.contains("burn you") }
}

test "the top row counts down to each change of light that comes while the game is on, and no other" {
  // Between them, these cells get dawn at every time that any does.
  start = if each(true, false) { at(3 * each(0..9), 9) } else { at(25, each(0, 2)) }
  level = List.filled(19, "5".repeat(26))
  var state = game_in(level.map(line => line[..]), start: start, camera: 1, exit: 0)
  var rows = List<(Bool, Text)>()
  while state.outcome() is none {
    rows.push((state.memory.is_lit(start), plain(clock(state))))
    state.act(:wait)
  }

  for turn, (is_lit, row) in rows {
    if rows[turn..].find_where(later => later.0 != is_lit) is some(turns) {
      expect row.contains("   {if is_lit { "dusk" } else { "dawn" }} here in {turns}   ")
    } else {
      expect row.starts_with("Night 4 of 4   {140 - turn} turn")
    }
  }
}

test "an instrument can be snatched from a flame, at the cost of a heart" {
  crater = sketch(["555"], [spurt(1, warmth: 99)])
  stations = [Station { instrument: :gas_sampler, cell: 1 }]
  var state = Game.new(Expedition { crater, start: 0, exit: 2, stations })
  state.act(:walk(:east))
  expect plain(news(state, state.report))
    == "Blue fire burns you! You pack the gas sampler. Now get out at X."
  expect plain(kit(state)).ends_with("♥♥♡")
}

test "at the exit too soon, she's told why she can't leave" {
  var state = game_in(["555"], camera: 2, exit: 1)
  expect plain(news(state, state.report)).starts_with("The flames are a memory.")
  state.act(:walk(:east))
  expect plain(news(state, state.report)) == "Fetch every instrument first."
}

const too_late = Report { is_too_late: true }
const longest_wait = Report { turns_waited: 20, injury: :burn }

test "after a long wait at the exit, she's still told why she can't leave, and the line fits" {
  state = game_in(["555"], camera: 2, exit: 0)
  line = plain(news(state, each(too_late, longest_wait)))
  expect line.ends_with("Fetch every instrument first.") and line.char_count() <= 78
}

test "on the walk out, the line is just as it would be with an instrument left to fetch" {
  // She wanders among a flame and a dam. The exit and the camera are beyond the lake.
  crater = sketch(["555~55", "555"], [spurt(2, warmth: 200), spurt(at(2, 1), warmth: 0, pours: 2)])
  near = Station { instrument: :gas_sampler, cell: 1 }
  far = Station { instrument: :camera, cell: 4 }
  var done = Game.new(Expedition { crater, start: 0, exit: 5, stations: [near] })
  var busy = Game.new(Expedition { crater, start: 0, exit: 5, stations: [near, far] })
  var rng = random.new(each(0..8))
  while done.outcome() is none {
    action: Action = if Direction.all.get(rng.below(8)) is some(way) { :walk(way) } else { :wait }
    done.act(action)
    busy.act(action)
    for long_wait in [none, too_late, longest_wait] {
      for shows_marks in [false, true] {
        usual = plain(news(busy, long_wait else busy.report, shows_marks))
        goal = if usual.contains("You pack") and done.outcome() is none {
          " Now get out at X."
        } else {
          ""
        }

        expect plain(news(done, long_wait else done.report, shows_marks)) == usual + goal
      }
    }
  }

  expect done.stations.is_empty()
}
