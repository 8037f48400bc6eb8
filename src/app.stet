// The state of the program, and what the player can do to it.
import ./game { Action, Game }
import ./route

// A terminal doesn't say that a key is held. It just repeats the key, faster than this. The first
// repeat takes 250 to 660 ms on most keyboards, and nothing tells it from a new press.
const repeat_gap = 1s

// A game in progress is only given up at a second q, since that key is beside W and A.
pub type Mode = briefing | playing | quitting

pub type App {
  pub readonly seed: Int,
  pub readonly game: Game,
  pub mode: Mode = :briefing,
  pub readonly has_flinched: Bool = false,
  last_press: (Action, Duration)? = none,
}

// A random seed is short, so that it's easy to pass on.
pub fn random_seed() -> Int { Random.below(100_000) }

pub fn App.new(seed: Int) -> App { App.with_game(seed, route.challenge(seed).game) }

pub fn App.with_game(seed: Int, take game: Game) -> App { App { seed, game } }

// Plays the action of a key that arrived at `now`. A key that's held stops working where it could
// burn her, since a warning is no use without the time to read it.
pub fn App.act(edit self, action: Action, now: Duration) {
  spec is_repeat = old @last_press is some((last, _)) and last == action
  claim @last_press == (action, now)

  // A repeat never takes a turn that burns her, however late it comes.
  claim if is_repeat and @game != old @game { @game.report.injury != :burn }

  // Any other key is played, and so is a repeat that the heat doesn't threaten.
  claim if not is_repeat or not (old @game).heat().threatens(action) {
    Game.act(action: action) called
  }

  claim Game.act.calls.size <= 1

  is_held = @last_press is some((last, then)) and last == action and now - then < repeat_gap
  @last_press = (action, now)
  @has_flinched = is_held and @game.outcome() is none and @game.heat().threatens(action)
  if not @has_flinched { @game.act(action) }
}

// Notes a key that arrived while the map wasn't in play, since it may still be held once it is.
pub fn App.skip(edit self, action: Action, now: Duration) { @last_press = (action, now) }

pub fn App.is_under_way(self) -> Bool {
  claim result == (@game.outcome() is none and @game.turns_left() < 140)

  @game.outcome() is none and @game.memory.time > game.start_time
}

// Starts again with no briefing. This is refused while it would throw a game away.
pub fn App.restart(edit self, seed: Int) {
  if not @is_under_way() { self = App { ..App.new(seed), mode: :playing } }
}
