import ./game { Expedition, Station }
import ./sketches { at, sketch, spurt }

// The top row of the map, after she has waited so long.
fn top_row(turns: Int) -> Text {
  vents = [spurt(0, warmth: 20), spurt(5, warmth: 0, pours: 2)]
  stations = [Station { instrument: :camera, cell: 8 }]
  crater = sketch(["987691~555"], vents)
  var game = Game.new(Expedition { crater, start: 7, exit: at(9, 0), stations })
  for _ in 0..turns { game.act(:wait) }

  var frame = Frame.new((width, grid.rows))
  draw(edit frame, 0, 0, game)
  frame.text().lines()[0].trim_end()
}

test "by day the map has today's ground and last night's flame, with its age" {
  expect top_row(0) == "Ω₄ →₃ →₃ ◇₃ ←₂ #₂ ~ ~@₁ C₁ X₁"

  // The flame hardened at time 44, and the ground shows that, while the old flame stays.
  expect top_row(12) == "Ω₁₆→₁₅·₁₅◁₁₅→₁₄#₁₄~ ~@₁₃C₁₃X₁₃"
}

test "by night the map has the flames as they are, and the age of the ground" {
  expect top_row(22) == "Ω₆ →₅ ·₅ ←₅ →₄ #₄ ~ ~@₃ C₃ X₃"
}
