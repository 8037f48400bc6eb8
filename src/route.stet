// Chooses a fair crater for a seed, by searching for a route as someone who sees everything would.
import random
import ./crater { Crater }
import ./game { Action, Expedition, Game }
import ./grid { Cell, cell_count }
import ./landscape

// The best route has to take more turns than the four nights have, and still leave some to spare
// for a player who can't see everything.
const shortest_par = 70
const longest_par = 100

const actions: [Action; 5] = [:wait, :walk(:north), :walk(:east), :walk(:south), :walk(:west)]

// A game, and a route that wins it without an injury.
pub data Challenge { game: Game, route: List<Action> }

// Somewhere that she can be after some turns. `visited` has a bit for each station, and `last` has
// the action that led here and the position of the state before it, in the previous turn's list.
data State { cell: Cell, visited: Size, last: (Action, Size)? }

// Returns a shortest route that wins with no injury, if there's one of at most `max_turns`.
fn shortest_route(expedition: Expedition, max_turns: Int) -> List<Action>? {
  claim if result is some(route) { route.size <= max_turns }

  var station_bits: [Size; cell_count] = [0; cell_count]
  for i, station in expedition.stations { station_bits[station.cell] |= 1 << i }
  all_visited = (1 << expedition.stations.size) - 1

  var now = expedition.crater
  while now.time < game.start_time { now = now.after_turn() }

  var turns: List<List<State>> = [[State { cell: expedition.start, visited: 0, last: none }]]
  for turn in 0..max_turns {
    next = now.after_turn()
    moves = List.filled_by(cell_count, cell => safe_moves(now, next, cell))
    var reached = List<State>(), is_reached = List.filled((all_visited + 1) * cell_count, false)
    for index, state in turns[turn] {
      for (action, cell) in moves[state.cell] {
        visited = state.visited | station_bits[cell]
        if not replace(edit is_reached[visited * cell_count + cell], true) {
          reached.push(State { cell, visited, last: (action, index) })
        }
      }
    }

    goal =
      reached.find_where(state => state.cell == expedition.exit and state.visited == all_visited)
    turns.push(reached)
    if goal is some(index) { return trace_back(turns, index) }
    now = next
  }

  none
}

// The actions that don't hurt her in the turn from `now` to `next`, and where each leads.
fn safe_moves(now: Crater, next: Crater, from: Cell) -> List<(Action, Cell)> {
  actions.filter_map(action => {
    to = try game.destination(now, from, action)
    if game.injury(now, next, from, to) is none { (action, to) } else { none }
  })
}

fn trace_back(turns: [List<State>], goal: Size) -> List<Action> {
  claim if turns.size > 0 and turns[0].all(state => state.last is none) { result.size < turns.size }

  var route = List<Action>(), index = goal
  for turn, states in reverse turns {
    invariant route.size <= turns.size - turn

    if states[index].last is some((action, previous)) {
      route.push(action)
      index = previous
    }
  }

  route.reversed()
}

fn wins_unhurt(start: Game, route: [Action]) -> Bool {
  var played = start
  for action in route { played.act(action) }
  played.outcome() == :escaped and played.injuries == 0
}

// The same seed always gives the same challenge.
pub fn challenge(seed: Int) -> Challenge {
  // The search only proposes. The route is played through the real rules before it's accepted.
  claim wins_unhurt(result.game, result.route)
  claim 70 <= result.route.size <= 100 and result.game.turns_left() == 140
  claim not result.game.heat().is_felt()

  var rng = random.new(seed)
  loop {
    expedition = landscape.propose(edit rng) else continue
    start = Game.new(expedition)
    if start.heat().is_felt() { continue }  // Her first step shouldn't be a gamble.

    route = shortest_route(expedition, longest_par) else continue
    if route.size < shortest_par { continue }

    if not wins_unhurt(start, route) { panic("the search and the game disagree") }
    return Challenge { game: start, route }
  }
}
