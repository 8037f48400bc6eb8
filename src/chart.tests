import ./light
import ./route
import ./sketches { at, game_in, spurt, wait }

// The top row of the map, after she has waited so long.
fn top_row(turns: Int) -> Text {
  vents = [spurt(0, warmth: 20), spurt(5, warmth: 0, pours: 2)]
  var game = game_in(["987691~555"], vents, start: 7, camera: 8, exit: 9)
  wait(edit game, turns)

  var frame = Frame.new((width, grid.rows))
  draw(edit frame, 0, 0, game, :true_color)
  frame.text().lines()[0].trim_end()
}

test "by day the map has today's ground and last night's flame, with its age" {
  expect top_row(0) == "Ω₄ →₃ →₃ ◇₃ ←₂ #₂ ~ ~@₁ C₁ X₁"

  // The flame hardened at time 44, and the ground shows that, while the old flame stays.
  expect top_row(12) == "Ω₁₆→₁₅·₁₅◁₁₅→₁₄#₁₄~ ~@₁₃C₁₃X₁₃"
}

test "by night the map has the flames as they are, and the age of the ground" {
  expect top_row(22) == "Ω₆ →₅ ·₅ ←₅ →₄ #₄ ~ ~@₃ C₃ X₃"
}

// The rows of the map, as a terminal with these colors shows them.
fn on_terminal(game: Game, palette: ColorSupport, layer: Layer = :flames) -> List<List<Run>> {
  var frame = Frame.new((width, grid.rows))
  draw(edit frame, 0, 0, game, palette, layer)
  frame.runs().map(runs => {
    var pane = tui.Pane.new(width + 1, 1, 0)
    _ = pane.push(tui.format_runs(runs, palette))
    pane.row(0)
  })
}

test "no symbol or age vanishes into its background, however few colors there are" {
  palette: ColorSupport = each(:ansi16, :ansi256, :true_color)
  layer: Layer = each(:flames, :pencil, :ahead(3))
  var game = route.challenge(1).game
  for _ in 0..light.cycle_turns {
    game.act(:wait)
    for runs in on_terminal(game, palette, layer) {
      for run in runs {
        expect run.text.is_blank() or run.style.color != run.style.background
      }
    }
  }
}

test "with no colors, day is told from night, and an instrument in a flame is underlined" {
  var game = game_in(["555"], [spurt(1, warmth: 99)], camera: 1, exit: 2)
  expect on_terminal(game, :no_color)[0].any(run => run.style.reverse)
  wait(edit game, 20)

  night = on_terminal(game, :no_color)[0]
  expect night.filter(run => run.style.reverse).map(run => run.text) == ["@", "C", "X"]
  expect night.filter(run => run.style.underline).map(run => run.text) == ["C"]
}

test "by day, a dam shows even where she remembers a flame" {
  palette: ColorSupport = each(:no_color, :ansi16, :true_color)
  var game = route.challenge(1).game
  wait(edit game, 17)

  seen = game.memory.sightings[at(7, 7)]
  expect game.memory.is_lit(at(7, 7)) and seen.flame != :absent and (seen.ground?.crust else 0) >= 2
  expect on_terminal(game, palette)[7].any(run => run.text == "▷" and run.style.underline)
}

test "an age of one digit leaves no gap in the ground" {
  var frame = Frame.new((width, grid.rows))
  draw(edit frame, 0, 0, route.challenge(1).game, :true_color)
  expect frame.runs()[grid.rows / 2].all(run => run.style.background != :usual)
}

// The style of the first `symbol` in these runs.
fn style_of(runs: [Run], symbol: Str) -> Style {
  runs.first_where(run => run.text.contains(symbol))?.style else panic("there's no {symbol}")
}

test "a live flame and a remembered one differ in any palette, and match the legend" {
  palette: ColorSupport = each(:ansi16, :ansi256, :true_color)
  var game = game_in(["55555"], [spurt(2, warmth: 99)], camera: 4, exit: 3)
  remembered = style_of(on_terminal(game, palette)[0], "◇")
  wait(edit game, 20)

  live = style_of(on_terminal(game, palette)[0], "▲")
  expect live.color != remembered.color

  // Sixteen colors have too few blues to give each its own background.
  if palette != :ansi16 { expect live.background != remembered.background }
  if palette == :true_color {
    expect live == style_of(legend(), "▲") and remembered == style_of(legend(), "▷")
  }
}

test "the legend names each symbol" {
  expect legend().map(run => run.text).join("").trim()
    == "▲ flame  ▴ guttering  ▷ old flame  → downhill  ⇒ dam  Ω vent  ₁₂ age  p pencil"
  expect legend(:pencil).map(run => run.text).join("").trim()
    == "▲ flame ▴ guttering ! tracked ? maybe → downhill ⇒ dam Ω vent ₁₂ age p pencil"
}

// The style that a terminal with these colors gives this pair.
fn as_shown(pair: ColorPair, palette: ColorSupport) -> Style {
  var pane = tui.Pane.new(2, 1, 0)
  _ = pane.push(tui.format_runs([Run { text: "x", style: pair.style() }], palette))
  style_of(pane.row(0), "x")
}

test "in any palette, a mark has neither color of any flame, and differs by day and night" {
  palette: ColorSupport = each(:ansi16, :ansi256, :true_color)
  mark = each(Mark.all)
  (by_day, by_night) =
    (as_shown(mark_colors(mark, true), palette), as_shown(mark_colors(mark, false), palette))
  expect by_day.background != by_night.background

  pair = flame_colors(each(:burning, :guttering), each(true, false)) else panic("it's a flame")
  flame = as_shown(pair, palette)
  for style in [by_day, by_night] {
    expect style.color != flame.color and style.background != flame.background
  }
}

test "the pencil shows a mark over a dam underlined, and in the legend's colors" {
  runs = on_terminal(route.challenge(0).game, :true_color, :pencil)
  expect style_of(runs[13], "?") == style_of(legend(:pencil), "?")
  expect style_of(runs[13], "!") == style_of(legend(:pencil), "!")
  expect runs[12].any(run => run.text == "!" and run.style.underline)
}
