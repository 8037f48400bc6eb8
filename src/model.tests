// A slow, plain model of the sulfur, written from the words of the rules. It takes the crater's
// layout as data, and calls none of the game's code.
import ./crater { Crater, Vent }
import ./sketches { generated }

pub type Place = (Int, Int)

// The steps to the north, east, south and west.
pub const steps: [Place; 4] = [(0, -1), (1, 0), (0, 1), (-1, 0)]

pub data Model {
  rock: Map<Place, Int>,
  vents: Map<Place, Vent>,
  layers: Map<Place, Int> = Map(),
  molten: Map<Place, List<Int>> = Map(),  // how many moves each blob there has left
}

pub fn place_of(cell: Int) -> Place { (cell % 26, cell / 26) }

fn Model.height(self, place: Place) -> Int? {
  (try @rock.get(place)) + 3 * (@layers.get(place) else 0)
}

// Which of `steps` leads to the lowest neighbor, if any leads down.
pub fn Model.way_down(self, place: Place) -> Size? {
  here = try @height(place)
  heights = steps.map(((across, down)) => @height((place.0 + across, place.1 + down)) else here)
  lowest = try heights.min()
  if lowest < here { heights.find(lowest) } else { none }
}

fn Model.after_creep(self, creep: Int) -> Model {
  var next = Model { ..copy self, molten: Map() }
  for place, blobs in @molten {
    (across, down) = if @way_down(place) is some(way) { steps[way] } else { (0, 0) }
    for moves_left in blobs {
      if moves_left == 0 {
        next.layers.increment(place)
      } else {
        next.molten.get_or_insert((place.0 + across, place.1 + down), []).push(moves_left - 1)
      }
    }
  }

  for place, vent in @vents {
    rhythm = List.filled(vent.pours, true) + List.filled(vent.rests, false)
    if rhythm[(creep + vent.head_start) % rhythm.size] {
      next.molten.get_or_insert(place, []).push(vent.warmth)
    }
  }

  next
}

// The model at each turn from 0 to 181, for a crater whose vents have yet to pour.
pub fn history(start: Crater) -> List<Model> {
  var model = Model { rock: Map(), vents: Map.of(start.vents, vent => (place_of(vent.cell), vent)) }
  for cell, terrain in start.terrain {
    if terrain is :rock(height) { model.rock[place_of(cell)] = height }
  }

  var models: List<Model> = [model]
  for turn in 1..=181 {
    if turn % 2 == 0 { model = model.after_creep(turn / 2) }
    models.push(model)
  }

  models
}

test "the sulfur in a real crater does just what the model says, for a whole game" {
  var real = generated(each(0..20)).crater
  for model in history(real) {
    var expected = List<(Place, Int)>()
    for place, blobs in model.molten {
      for moves_left in blobs { expected.push((place, moves_left)) }
    }

    expect real.blobs.map(blob => (place_of(blob.cell), Int(blob.warmth))).sorted()
      == expected.sorted()
    for cell, layers in real.crust { expect layers == (model.layers.get(place_of(cell)) else 0) }
    real = real.after_turn()
  }

  expect real.crust.count(layers => layers >= 2) >= 10
}
