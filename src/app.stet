// The state of the program, and what the player can do to it.
import ./game { Action, Game }
import ./route

pub type App { pub readonly seed: Int, pub readonly game: Game }

// A random seed is short, so that it's easy to pass on.
pub fn random_seed() -> Int { Random.below(100_000) }

pub fn App.new(seed: Int) -> App { App { seed, game: route.challenge(seed).game } }

pub fn App.act(edit self, action: Action) { @game.act(action) }
