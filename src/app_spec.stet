// What only the claims of app.stet use. None of it runs in a game. It's written apart from the code
// that it checks, however alike they look, so that one slip can't change both.
part of app

// Whether this is a step into a dark cell where she remembers two or more layers of crust.
spec fn is_onto_old_dam(map: Memory, from: Cell, action: Action) -> Bool {
  action is :walk(direction) and any to: Cell {
    grid.is_step(from, direction, to)
      and not map.is_lit(to)
      and map.sightings[to].ground is some(ground)
      and ground.crust >= 2
  }
}

// She remembers a step just if she fell on it, and until another turn passes.
spec fn fall_step_after(before: App, action: Action, now: Game) -> Direction? {
  if now.turns_left() == before.game.turns_left() { return before.fall_step }
  :walk(way) = action else return none
  if now.injuries > before.game.injuries and now.report.injury == :fall { way } else { none }
}

spec fn after_waits(start: Game, turns: Int) -> Game {
  if turns <= 0 { start } else { after_wait(after_waits(start, turns - 1)) }
}

// This is only for claims, but a spec function can't call a method that edits.
fn after_wait(start: Game) -> Game {
  var later = start
  later.act(:wait)
  later
}

// Once a step has made her fall, even one that took Enter, holding its key changes nothing more.
// This is only for its claim, since a lemma can't call a method that edits.
pub fn a_held_key_falls_once(start: App, action: Action, repeats: Size) -> Bool {
  claim result

  var held = start
  held.act(action)
  held.insist()
  fallen = held.game
  if fallen.injuries == start.game.injuries or fallen.report.injury != :fall { return true }

  for _ in 0..repeats {
    invariant held.game == fallen and held.last_action == action
    invariant action is :walk(way) and held.fall_step == way

    held.act(action)
  }

  held.game == fallen
}
