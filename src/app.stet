// The state of the program, and what the player can do to it.
import ./briefing { Page }
import ./game { Action, Game, Report }
import ./grid { Cell, Direction }
import ./light
import ./memory { Memory }
import ./route

part app_spec

// Giving up a game in progress has to be confirmed, since q is beside W and A.
pub type Mode = briefing(Page) | playing | looking_ahead(turns: Size) | quitting

// What a key can play on the map: a step or a wait, Enter after a stop, or t.
pub type Move = act(Action) | insist | wait_for_light

// An action that she hasn't taken, in case she didn't mean the risk. Enter takes it anyway.
pub data Stop { action: Action, reason: StopReason }
pub type StopReason = heat | dam | fall

pub type App {
  pub readonly seed: Int,
  pub readonly game: Game,
  pub readonly news: Report,  // of her latest step or wait, or of a whole t
  pub mode: Mode = :briefing(:rules),
  pub shows_pencil: Bool = false,
  pub readonly last_action: Action? = none,  // of the latest key that had one, played or not
  pub readonly stop: Stop? = none,  // of the latest key
  pub readonly fall_step: Direction? = none,  // of her latest turn, if she fell in it
  pub readonly follows_t: Bool = false,  // whether the latest key was t, played or not
  pub sent_time: Size? = none,  // of the latest turn whose map has gone to the terminal
  pub shown_time: Size? = none,  // of the latest that has then been there for a moment
  pub readonly restarts: Size = 0,
}

// A random seed is short, so that it's easy to pass on.
pub fn random_seed() -> Int { Random.below(100_000) }

pub fn App.new(seed: Int) -> App { App.with_game(seed, route.challenge(seed).game) }

pub fn App.with_game(seed: Int, take game: Game) -> App { App { seed, news: game.report, game } }

// Whether the screen has shown the present turn, with any warning of heat.
pub fn App.is_shown(self) -> Bool { @shown_time == @game.memory.time }

// Every key comes to either this or `skip`, and between them they keep track of what's a repeat.
pub fn App.play(edit self, move: Move) {
  // No move burns her until the turn has been shown.
  claim if @game.injuries > old @game.injuries and @game.report.injury == :burn {
    (old self).is_shown()
  }

  match move {
    :act(action) => @act(action)
    :insist => @insist()
    :wait_for_light => if @follows_t { @skip(move) } else { @wait_for_light() }
  }

  @follows_t = move == :wait_for_light
}

// Notes a key that wasn't played, since it may still be held once the map is in play.
pub fn App.skip(edit self, move: Move?) {
  if move is some(:act(action)) { @last_action = action }
  @follows_t = move == :wait_for_light
  @stop = none
}

// Why she may not have meant this action. A terminal doesn't say that a key is held, and timing
// can't tell either, since keyboards differ and terminals stall. So every repeat may be held.
fn App.reason_to_stop(self, action: Action, may_be_held: Bool) -> StopReason? {
  if @game.outcome() is not none { return none }
  if (may_be_held or not @is_shown()) and @game.heat().threatens(action) { return :heat }
  if may_be_held and @faces_dam(action) { return :dam }
  if may_be_held and action is :walk(way) and @fall_step == way { return :fall }
  none
}

// Only her map counts, or stopping would give away a dam that she hasn't seen.
fn App.faces_dam(self, action: Action) -> Bool {
  :walk(direction) = action else return false
  cell = grid.neighbor(@game.position, direction) else return false
  ground = @game.memory.sightings[cell].ground else return false
  not @game.memory.is_lit(cell) and ground.is_dam()
}

// Plays a step or a wait, unless she has a reason to stop.
fn App.act(edit self, action: Action) {
  spec before = old self
  spec is_repeat = before.last_action == action
  claim @last_action == action and (@stop is none or @stop?.action == action)

  // No key burns her before the warning, and no repeat does, however late it comes.
  claim if (is_repeat or not before.is_shown()) and @game != before.game {
    @game.report.injury != :burn
  }

  // Whether she stops follows from just her keys, the screen, the heat, her map and her fall.
  spec fears_heat = (is_repeat or not before.is_shown()) and before.game.heat().threatens(action)
  spec fears_dam = is_repeat and is_onto_old_dam(before.game.memory, before.game.position, action)
  spec fears_fall = is_repeat and action is :walk(way) and before.fall_step == way
  claim (@stop is not none)
    == (before.game.outcome() is none and (fears_heat or fears_dam or fears_fall))
  claim if @stop is some(stop) {
    stop.reason == if fears_heat { StopReason.heat } else if fears_dam { :dam } else { :fall }
  }

  claim @fall_step == fall_step_after(before, action, @game)
  claim if @stop is none { Game.act(action: action) called } else { @game == before.game }
  claim Game.act.calls.size <= 1
  claim @news
    == if @stop is none and before.game.outcome() is none { @game.report } else { before.news }

  reason = @reason_to_stop(action, may_be_held: @last_action == action)
  @last_action = action
  if reason is some(why) { @stop = Stop { action, reason: why } } else { @go_ahead(action) }
}

// Plays the action that she has just stopped at, if there is one, as a first press would. So she
// goes on flinching from the heat until its warning has been shown.
fn App.insist(edit self) {
  spec before = old self
  claim if before.stop?.action is some(action)
      and (before.is_shown() or not before.game.heat().threatens(action)) {
    @stop is none and Game.act(action: action) called
  }

  claim if before.stop is none { self == before }
  claim if before.stop?.action is some(action) {
    @fall_step == fall_step_after(before, action, @game)
  }

  claim if not before.is_shown() and @game != before.game { @game.report.injury != :burn }

  action = @stop?.action else return
  if @reason_to_stop(action, may_be_held: false) is none { @go_ahead(action) }
}

fn App.go_ahead(edit self, action: Action) {
  @stop = none
  (was_on, time) = (@game.outcome() is none, @game.memory.time)
  @game.act(action)
  if was_on { @news = @game.report }
  if @game.memory.time > time {
    @fall_step = if action is :walk(way) and @game.report.injury == :fall { way } else { none }
  }
}

// Waits till the light changes where she stands, unless her time would run out by then. Each turn
// is a press of Space, so she stops at heat underfoot, and isn't burned with no warning drawn.
pub fn App.wait_for_light(edit self) {
  spec before = old self
  spec here = before.game.position
  spec start = before.game.memory.time
  spec is_on = before.game.outcome() is none
  spec is_last_night = not light.is_lit(here, start) and light.day_number(here, start) == 4
  claim @stop is none and if is_on { @last_action == :wait }

  // The game is just as that many single waits would leave it.
  claim @game == after_waits(before.game, @game.memory.time - start)

  // She never waits past the next dawn or dusk, or runs out her time.
  claim @game.position == here and every time in start..@game.memory.time {
    light.is_lit(here, time) == light.is_lit(here, start)
  }

  claim if is_on { @game.turns_left() > 0 } else { @game == before.game }
  claim if is_on and is_last_night {
    @game == before.game and @news == Report { is_too_late: true }
  }

  // At any other time, only heat underfoot or the game's end stops her early, and she's told how
  // many turns passed.
  claim if is_on and not is_last_night {
    @game.memory.is_lit(here) != light.is_lit(here, start)
      or @game.heat().is_underfoot
      or @game.outcome() is not none
  }

  claim if is_on and not is_last_night {
    @news.turns_waited == @game.memory.time - start
      and (@news.injury == :burn) == (@game.injuries > before.game.injuries)
      and @news.injury != :fall
      and not (@news.is_blocked or @news.is_too_late or @news.found is not none)
  }

  // Only the first turn can hurt her, and only if its warning was shown and it isn't a repeat.
  spec is_meant = is_on and not is_last_night and before.is_shown() and before.last_action != :wait
  claim @game.injuries <= before.game.injuries + if is_meant { 1 } else { 0 }
  claim if before.game.heat() returns warning {
    @game.injuries == before.game.injuries + if is_meant and warning.is_underfoot { 1 } else { 0 }
  }

  @stop = none
  if @game.outcome() is not none { return }

  turns = light.turns_to_change(@game.position, @game.memory.time)
  if turns >= @game.turns_left() {
    @last_action = :wait
    @news = Report { is_too_late: true }
    return
  }

  injuries = @game.injuries
  var passed = 0
  while passed < turns and @game.outcome() is none {
    invariant 0 <= passed <= turns and @game.memory.time == start + passed
    invariant @game == after_waits(before.game, passed) and @game.position == here
    invariant injuries <= @game.injuries <= injuries + if is_meant and passed > 0 { 1 } else { 0 }
    invariant if before.game.heat() returns warning {
      @game.injuries
        == injuries + if is_meant and warning.is_underfoot and passed > 0 { 1 } else { 0 }
    }

    invariant @last_action == if passed > 0 { Action.wait } else { before.last_action }

    @act(:wait)
    if @stop is not none { break }
    passed += 1
  }

  @stop = none

  // The game's own report is left out on purpose. It's of just the last turn, which may be long
  // after a burn, or if no turn passed, it's old news of the action before this.
  @news = Report {
    turns_waited: passed,
    injury: if @game.injuries > injuries { :burn } else { none },
  }
}

pub fn App.is_under_way(self) -> Bool {
  claim result == (@game.outcome() is none and @game.turns_left() < 140)

  @game.outcome() is none and @game.memory.time > game.start_time
}

// A restart mustn't throw a game away. And keys repeat faster than craters are made, so the crater
// from the last one has to have been shown.
fn App.can_restart(self) -> Bool {
  not @is_under_way() and (@restarts == 0 or @shown_time is not none)
}

// Starts again with no briefing, on this crater or else a random one, if that's allowed.
pub fn App.restart(edit self, seed: Int?) {
  claim self == old self or @game.injuries == 0

  if not @can_restart() { return }
  self = App {
    ..App.new(seed else random_seed()),
    mode: :playing,
    shows_pencil: @shows_pencil,
    restarts: @restarts + 1,
  }
}
