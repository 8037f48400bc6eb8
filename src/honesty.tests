// Wanders through whole games, and checks all that the map and the heat line say against the model.
import random { Rng }
import extra/tui { Frame, Run }
import ./chart
import ./game { Action, Expedition, Game }
import ./model { Model, Place, history, place_of, steps }
import ./sketches { generated }
import ./status

// What a player reads in one cell of the map.
data Reading { symbol: Char, age: Int, is_lit: Bool, is_underlined: Bool }

// With no colors, the lit cells are the ones in reverse video.
fn read_map(state: Game, rock: [Place]) -> Map<Place, Reading> {
  var frame = Frame.new((79, 19))
  for y in 0..19 { frame.put(78, y, "|", tui.Style {}) }  // This keeps a row's last spaces.
  chart.draw(edit frame, 0, 0, state, :no_color)
  rows =
    frame.runs().map(runs => runs.flat_map(run => run.text.char_list().map(c => (c, run.style))))
  Map.of(rock, ((x, y)) => {
    glyphs = rows[y][3 * x..3 * x + 3]
    var age = 0
    for (digit, _) in glyphs[1..] {
      if digit != ' ' { age = age * 10 + Int(digit) - Int('₀') }
    }

    (symbol, style) = glyphs[0]
    ((x, y), Reading { symbol, age, is_lit: glyphs[1].1.reverse, is_underlined: style.underline })
  })
}

// The hidden half of the cell must be as it was `age` turns ago, and the other half as it is now.
fn check_cell(models: [Model], time: Int, place: Place, seen: Reading) {
  ground = models[if seen.is_lit { time } else { time - seen.age }]
  fire = models[if seen.is_lit { time - seen.age } else { time }].molten.get(place)
  is_dam = (ground.layers.get(place) else 0) >= 2
  if "@XSTGMC".char_list().has(seen.symbol) {
    expect seen.is_underlined == (fire is not none or is_dam)
    return
  }

  by_slope = if fire is some(blobs) {
    if seen.is_lit { "△▷▽◁◇" } else if blobs.any(moves => moves < 2) { "▴▴▴▴▴" } else { "▲▲▲▲▲" }
  } else if is_dam {
    "⇑⇒⇓⇐#"
  } else if ground.vents.has(place) {
    "ΩΩΩΩΩ"
  } else {
    "↑→↓←·"
  }

  expect seen.symbol == by_slope.char_list()[ground.way_down(place) else 4]
}

fn text(runs: [Run]) -> Text { runs.map(run => run.text).join("") }

// Plays at random until the game ends. Returns how many turns that took, and how many burns.
fn wander(edit rng: Rng, expedition: Expedition) -> (Int, Int) {
  models = history(expedition.crater)
  rock = models[0].rock.keys()
  actions: [Action; 5] = [:walk(:north), :walk(:east), :walk(:south), :walk(:west), :wait]
  var state = Game.new(expedition), time = 40, burns = 0, map = read_map(state, rock)
  while state.outcome() is none {
    here = rock.first_where(place => map[place].symbol == '@') else panic("she isn't on the map")
    targets = steps.map(((across, down)) => (here.0 + across, here.1 + down)) + [here]
    is_hot =
      targets.map(place => models[time].molten.has(place) or models[time + 1].molten.has(place))

    warning = text(status.heat_line(state.heat()))
    hot_sides = is_hot[..4].count(hot => hot)
    expect warning.contains("HEAT") == is_hot.has(true)
    expect warning.contains("UNDERFOOT") == is_hot[4]
    expect warning.contains("on {hot_sides} side") == (hot_sides > 0)

    // She shies from most flames, or few games would reach the later days.
    choice = rng.below(5)
    if not rock.has(targets[choice]) or (is_hot[choice] and rng.below(8) > 0) { continue }
    state.act(actions[choice])
    time += 1
    expect text(status.news(state)).contains("burns you") == is_hot[choice]
    if is_hot[choice] { burns += 1 }

    before = replace(edit map, read_map(state, rock))
    expect map[targets[choice]].symbol == '@'
    for place, seen in map {
      expect seen.age == if seen.is_lit == before[place].is_lit { before[place].age + 1 } else { 1 }
      check_cell(models, time, place, seen)
    }
  }

  (time - 40, burns)
}

test "every symbol, age and warning is true, at every turn of many games" {
  var rng = random.new(0), longest = 0, all_burns = 0
  for seed in 0..12 {
    // Starting at an instrument puts her among the flows.
    usual = generated(seed)
    (turns, burns) = wander(edit rng, Expedition { ..copy usual, start: usual.stations[0].cell })
    longest = max(longest, turns)
    all_burns += burns
  }

  expect longest == 140 and all_burns >= 10
}
