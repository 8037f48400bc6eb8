// Craters and games for tests, most of them drawn as text.
import random
import ./crater { Crater, Terrain, Vent }
import ./game { Expedition, Game, Station }
import ./grid { Cell, cell_count }
import ./landscape

pub fn at(x: Int, y: Int) -> Cell { grid.cell_at(x, y) else panic("that's off the map") }

// A digit is rock of that height, and ~ is the lake. The rest of the map is outside the crater.
pub fn sketch(lines: [Str], take vents: List<Vent> = []) -> Crater {
  var terrain: [Terrain; cell_count] = [:outside; cell_count]
  for y, line in lines {
    for x, symbol in line.bytes {
      terrain[at(x, y)] = if symbol.to_digit(10) is some(height) {
        :rock(u16(height))
      } else {
        :lake
      }
    }
  }

  Crater.new(terrain, vents)
}

// A vent that pours at each of the first `pours` creeps, and not again while a test lasts.
pub fn spurt(cell: Cell, warmth: u8, pours: u8 = 1) -> Vent {
  Vent { cell, warmth, pours, rests: 250, head_start: 249 + pours }
}

// Its one blob is poured at time 42, two turns after she sets out, and is two cells on at 46.
pub const late_spurt = Vent { cell: 0, warmth: 9, pours: 1, rests: 99, head_start: 79 }

// An expedition whose only instrument is a camera.
pub fn camera_trip(crater: Crater, start: Cell, camera: Cell, exit: Cell) -> Expedition {
  Expedition { crater, start, exit, stations: [Station { instrument: :camera, cell: camera }] }
}

// The top-left corner is lit for her first 15 turns, and then dark for 16.
pub fn game_in(
  lines: [Str],
  take vents: List<Vent> = [],
  start: Cell = 0,
  camera: Cell = at(0, 1),
  exit: Cell = at(1, 1),
) -> Game {
  Game.new(camera_trip(sketch(lines, vents), start, camera, exit))
}

pub fn wait(edit game: Game, turns: Int) {
  for _ in 0..turns { game.act(:wait) }
}

pub fn after_turns(take start: Crater, turns: Int) -> Crater {
  var current = start
  for _ in 0..turns { current = current.after_turn() }
  current
}

// A full-size crater, which may be too hard to cross.
pub fn generated(seed: Int) -> Expedition {
  var rng = random.new(seed)
  loop {
    if landscape.propose(edit rng) is some(expedition) { return expedition }
  }
}
