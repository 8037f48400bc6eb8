// A slow, plain model of the pencil, written from the words of the rules. It calls none of the
// game's code.
import random { Rng }
import ./game { Action, Expedition, Game }
import ./model { Model, Place, history, place_of, steps }
import ./sketches { generated }

pub data Tally {
  time: Int = 0,
  ways: Map<Place, Size> = Map(),  // which of `steps` her map has as each cell's slope
  marks: Map<Place, Char> = Map(),

  // The blobs that have kept to her map's slopes since they were poured or she last saw them, each
  // with the moves that it has left.
  unstrayed: Set<(Place, Int)> = Set(),
}

fn is_lit(place: Place, time: Int) -> Bool {
  (time - (place.0 + (place.1 - 9).pow(2) / 14) / 3).floor_mod(36) < 20
}

fn beside(place: Place, way: Size?) -> Place {
  (across, down) = steps[way else return place]
  (place.0 + across, place.1 + down)
}

// The marks after so many turns of step 1 alone.
pub fn Tally.ahead(self, vents: [Place], turns: Int) -> Map<Place, Char> {
  var marks = @marks
  for time in @time + 1..=@time + turns {
    if time % 2 == 1 { continue }
    moved = marks.map((place, mark) => (beside(place, @ways.get(place)), mark))
    all = moved + vents.map(vent => (vent, '?'))
    marks = Map.of_pairs(all)
    for (place, mark) in all {
      if mark == '!' { marks[place] = '!' }
    }
  }

  marks
}

fn Tally.follow_blobs(edit self, before: Model, now: Model) {
  var kept = Set<(Place, Int)>()
  for (place, moves) in @unstrayed {
    way = before.way_down(place)
    if moves > 0 and way == @ways.get(place) { kept.add((beside(place, way), moves - 1)) }
  }

  for place, vent in now.vents {
    if now.molten.get(place) is some(blobs) and blobs.has(vent.warmth) {
      kept.add((place, vent.warmth))
    }
  }

  @unstrayed = kept
}

// Steps 1 and 2.
pub fn Tally.watch(edit self, models: [Model]) {
  (before, now) = (models[@time], models[@time + 1])
  @marks = @ahead(now.vents.keys(), 1)
  @time += 1
  if @time % 2 == 0 { @follow_blobs(before, now) }
  for place, _ in now.rock {
    if is_lit(place, @time) {
      if now.way_down(place) is some(way) {
        @ways[place] = way
      } else {
        _ = @ways.swap_remove(place)
      }
    } else if now.molten.get(place) is some(blobs) {
      @marks[place] = '!'
      for moves in blobs { @unstrayed.add((place, moves)) }
    } else {
      _ = @marks.swap_remove(place)
    }
  }
}

// Step 3.
pub fn Tally.feel(edit self, models: [Model], here: Place) {
  (now, next) = (models[@time], models[@time + 1])
  for places in [List.filled_by(4, way => beside(here, way)), List.filled(1, here)] {
    if not places.any(place => now.molten.has(place) or next.molten.has(place)) {
      @marks.retain((place, _) => not places.has(place))
    }
  }
}

// The tally as she sets out. It has none of the survey that the game's memory starts from.
pub fn Tally.new(models: [Model], start: Place) -> Tally {
  var tally = Tally {}
  for _ in 0..40 { tally.watch(models) }
  tally.feel(models, start)
  tally
}

fn marks_by_place(game: Game) -> Map<Place, Char> {
  var marks = Map<Place, Char>()
  for cell, mark in game.pencil.marks {
    if mark is some(drawn) {
      marks[place_of(cell)] = if drawn == :tracked { '!' } else { '?' }
    }
  }

  marks
}

// She tries a few actions for one that doesn't hurt, so that most games last.
fn after_careful_action(game: Game, edit rng: Rng) -> Game {
  actions = [Action.wait, :walk(:north), :walk(:east), :walk(:south), :walk(:west)]
  var tries = 0
  loop {
    var next = game
    next.act(actions[rng.below(5)])
    tries += 1
    if next.injuries == game.injuries or tries == 5 { return next }
  }
}

test "the marks are the model's, and only a flame that has strayed has none, in whole games" {
  var rng = random.new(0), full_games = 0, missed_flames = 0
  for seed in 0..12 {
    usual = generated(seed)
    models = history(usual.crater)
    var game = Game.new(Expedition { ..copy usual, start: usual.stations[0].cell })
    var tally = Tally(models, place_of(game.position))
    loop {
      marks = marks_by_place(game)
      expect marks == tally.marks
      expect tally.unstrayed.size > 0 and tally.unstrayed.all(((place, _)) => marks.has(place))
      missed_flames += models[tally.time].molten.count((place, _) => not marks.has(place))
      if game.outcome() is not none { break }

      game = after_careful_action(game, edit rng)
      if not game.report.is_blocked {
        tally.watch(models)
        tally.feel(models, place_of(game.position))
      }
    }

    if game.turns_left() == 0 { full_games += 1 }
  }

  // These games have to go on lasting, and having strays, or they'd check much less.
  expect full_games >= 6 and missed_flames > 0
}
