// The rules of an expedition: walking, heat, injuries, instruments and the deadline.
import ./crater { Crater }
import ./grid { Cell, Direction }
import ./light
import ./memory { Memory }
import ./pencil { Pencil }

pub const days = 4
pub const max_injuries = 3

// She has watched from the rim for a day and a night, and sets out while dawn crosses the crater.
pub const start_time = light.cycle_turns + 4
pub const deadline = (days + 1) * light.cycle_turns

pub table Instrument | letter: Str | title: Str {
  seismometer        | "S"         | "seismometer"
  thermocouple       | "T"         | "thermocouple"
  gas_sampler        | "G"         | "gas sampler"
  magnetometer       | "M"         | "magnetometer"
  camera             | "C"         | "camera"
}

pub data Station { instrument: Instrument, cell: Cell }

// All that sets one game apart from another. `crater` is as it was when she began to watch.
pub data Expedition { crater: Crater, start: Cell, exit: Cell, stations: List<Station> }
  where crater.time == 0

pub type Action = walk(Direction) | wait
pub type Injury = burn | fall
pub type Outcome = escaped | too_hurt | out_of_time

// What she feels: on how many sides a step would burn her, and whether staying would.
pub data Heat { sides: Int, is_underfoot: Bool }

// What came of one action, or of a whole wait for dawn or dusk.
pub data Report {
  is_blocked: Bool = false,
  injury: Injury? = none,
  found: Instrument? = none,
  turns_waited: Size? = none,  // for dawn or dusk
  is_too_late: Bool = false,   // to wait for dawn
}

// `crater` is private, so the screen can learn of it only through `memory` and `heat`, and the
// `pencil` that follows from those.
pub type Game {
  crater: Crater,
  pub readonly memory: Memory,
  pub readonly pencil: Pencil,
  pub readonly position: Cell,
  pub readonly exit: Cell,
  pub readonly stations: List<Station>,  // the ones that she has yet to visit
  pub readonly injuries: Size = 0,
  pub readonly report: Report = Report {},  // of her last action
}
  claim @memory.is_up_to_date(@crater) and @memory.is_dated()
  claim @injuries <= 3 and start_time <= @crater.time <= deadline
  claim every vent in @crater.vents { @pencil.has_vent[vent.cell] }

pub fn Heat.is_felt(self) -> Bool { @sides > 0 or @is_underfoot }

// Whether this action might burn her, for all that the heat can tell.
pub fn Heat.threatens(self, action: Action) -> Bool {
  if action is :wait { @is_underfoot } else { @sides > 0 }
}

// Whether she's burned by spending the turn from `now` to `next` in this cell. A flame that arrives
// during the turn counts, and so does one that leaves.
fn burns(now: Crater, next: Crater, cell: Cell) -> Bool {
  now.is_aflame(cell) or next.is_aflame(cell)
}

// What happens to her if she goes from one cell to another, or stays, in the turn from `now` to
// `next`.
pub fn injury(now: Crater, next: Crater, from: Cell, to: Cell) -> Injury? {
  if burns(now, next, to) { return :burn }
  if to != from and not light.is_lit(to, now.time) and now.is_dam(to) { return :fall }
  none
}

// Where an action takes her, or none if the lake or the crater's wall is in the way.
pub fn destination(crater: Crater, from: Cell, action: Action) -> Cell? {
  claim every to: Cell {
    (result == to) == match action {
      :walk(direction) => grid.is_step(from, direction, to) and crater.terrain[to] is :rock(_)
      :wait => to == from
    }
  }

  match action {
    :walk(direction) => crater.rock_beside(from, direction)
    :wait => from
  }
}

pub fn Game.new(expedition: Expedition) -> Game {
  claim result.position == expedition.start and result.exit == expedition.exit
  claim result.stations == expedition.stations and result.injuries == 0
  claim result.turns_left() == 140

  var crater = expedition.crater, memory = Memory.new(crater)
  var pencil = Pencil.new(crater.vents.map(vent => vent.cell))
  while crater.time < start_time {
    crater = crater.after_turn()
    watch(crater, edit memory, edit pencil)
  }

  var game = Game {
    crater,
    memory,
    pencil,
    position: expedition.start,
    exit: expedition.exit,
    stations: expedition.stations,
  }

  game.pencil = game.pencil.after_feeling(game.position, game.heat())
  game
}

// Brings her map and her marks up to date with a crater that's one turn on.
fn watch(crater: Crater, edit memory: Memory, edit pencil: Pencil) {
  before = memory
  memory.look(crater)
  pencil = pencil.after_turn(before, memory)
}

// A cell's age is exactly the number of turns since its hidden half was last in sight.
pub proof fn ages_are_exact(game: Game, cell: Cell) {
  spec (now, age) = (game.memory.time, game.memory.age(cell))
  claim 1 <= age <= if light.is_lit(cell, now) { 20 } else { 16 }
  claim light.is_lit(cell, now - age) != light.is_lit(cell, now)
  claim light.is_steady(cell, now - age + 1, now)

  light.light_changes(cell, now)
}

// The lake and the vents never move, so they're on her map from the start.
pub fn Game.is_lake(self, cell: Cell) -> Bool { @crater.terrain[cell] is :lake }

pub fn Game.has_vent(self, cell: Cell) -> Bool { @crater.vents.any(vent => vent.cell == cell) }

pub fn Game.turns_left(self) -> Int {
  claim result == 140 - (@memory.time - start_time)

  deadline - @crater.time
}

// This is none while the game goes on.
pub fn Game.outcome(self) -> Outcome? {
  spec is_out = @stations.size == 0 and @position == @exit

  // A third injury loses the game, even at the exit. Getting out on the last turn wins it.
  claim (result == :too_hurt) == (@injuries >= 3)
  claim (result == :escaped) == (@injuries < 3 and is_out)
  claim (result == :out_of_time) == (@injuries < 3 and not is_out and @turns_left() <= 0)

  if @injuries >= max_injuries { return :too_hurt }
  if @stations.is_empty() and @position == @exit { return :escaped }
  if @turns_left() <= 0 { return :out_of_time }
  none
}

// Whether this action would take her into molten sulfur, or let molten sulfur reach her.
spec fn Game.meets_flame(self, action: Action) -> Bool {
  to = destination(@crater, @position, action) else return false
  (any blob in @crater.blobs { blob.cell == to })
    or (any blob in @crater.after_turn().blobs { blob.cell == to })
}

pub fn Game.heat(self) -> Heat {
  // No flame goes unfelt, and there are no false alarms.
  claim result.sides == Direction.all.count(direction => @meets_flame(:walk(direction)))
  claim result.is_underfoot == @meets_flame(:wait)

  next = @crater.after_turn()
  var sides = 0
  for direction in Direction.all {
    if @crater.rock_beside(@position, direction) is some(cell) and burns(@crater, next, cell) {
      sides += 1
    }
  }

  Heat { sides, is_underfoot: burns(@crater, next, @position) }
}

// Whether the coming turn leaves a blob in this cell that had no mark, or that got here by a creep
// that her map's slope didn't show.
spec fn Game.loses_track(self, cell: Cell) -> Bool {
  any blob in @crater.blobs {
    is_unmarked = @pencil.marks[blob.cell] is none
    if (@crater.time + 1) % 2 == 0 {
      blob.warmth > 0
        and @crater.downhill(blob.cell) == cell
        and (is_unmarked or not @memory.leads(blob.cell, cell))
    } else {
      blob.cell == cell and is_unmarked
    }
  }
}

// Cool air never rubs out the mark on a flame.
proof fn flames_are_felt(game: Game, cell: Cell) {
  require game.crater.is_aflame(cell) and game.crater.terrain[cell] is :rock(_)

  claim if game.heat() returns warning {
    (cell != game.position or warning.is_underfoot)
      and (grid.distance(game.position, cell) != 1 or warning.sides > 0)
  }
}

// After a turn, a flame on the rock has no mark only in daylight, and only if it already had none
// or has just strayed from her map's slopes. The first two requirements are claims of `Game.act`.
pub proof fn flames_keep_their_marks(before: Game, after: Game, i: Size) {
  require after.crater == before.crater.after_turn()
  require after.pencil == before.pencil.after_turn(before.memory, after.memory)
    .after_feeling(after.position, after.heat())
  require i < after.crater.blobs.size

  spec cell = after.crater.blobs[i].cell
  claim if after.crater.terrain[cell] is :rock(_) and after.pencil.marks[cell] is none {
    after.memory.is_lit(cell) and before.loses_track(cell)
  }

  if after.crater.terrain[cell] is :rock(_) {
    flames_are_felt(after, cell)
    spec watched = before.pencil.after_turn(before.memory, after.memory)
    prove after.pencil.marks[cell] == watched.marks[cell]
    if (before.crater.time + 1) % 2 == 0 {
      spec moved = before.crater.blobs.filter(blob => blob.warmth > 0)

      // Any later blob was just poured, so it has its vent's mark.
      if i < moved.size {
        spec source = moved[i]
        prove if before.pencil.marks[source.cell] is not none
            and before.memory.leads(source.cell, cell) {
          before.pencil.crept_mark(before.memory, cell) is not none
        }
      }
    }
  }
}

// Plays one turn. No time passes if the way is blocked, or the game is over.
pub fn Game.act(edit self, action: Action) {
  spec before = old self
  spec is_turn =
    before.outcome() is none and destination(before.crater, before.position, action) is not none

  // The crater takes its one turn, whatever she does or sees.
  claim if is_turn { @crater == before.crater.after_turn() } else { @crater == before.crater }

  // An action that takes no turn changes nothing, but to say that the way is blocked.
  claim if before.outcome() is not none { self == before }
  claim if before.outcome() is none and not is_turn {
    self == Game { ..before, report: Report { is_blocked: true } }
  }

  // She ends up where the action leads, even if she's hurt there.
  claim if is_turn {
    destination(before.crater, before.position, action) == @position and not @report.is_blocked
  }

  claim @exit == before.exit

  // She packs the instrument that's there, and no other.
  claim if is_turn {
    @stations == before.stations.filter(station => station.cell != @position)
      and (@report.found is not none) == before.stations.any(station => station.cell == @position)
  }

  claim if is_turn and @report.found is some(instrument) {
    before.stations.has(Station { instrument, cell: @position })
  }

  // Her memory of what's hidden is never secretly updated.
  claim @memory.keeps_hidden(before.memory)

  // Her marks follow from her old ones, her map, where she is and the heat, and from nothing else.
  claim if is_turn {
    @pencil == before.pencil.after_turn(before.memory, @memory).after_feeling(@position, @heat())
  }

  // She's burned just when she meets a flame.
  claim if is_turn { (@report.injury == :burn) == before.meets_flame(action) }

  // She falls just when she steps onto two or more layers of crust in the dark, and isn't burned.
  claim if is_turn {
    (@report.injury == :fall)
      == (action is :walk(_)
        and before.crater.crust[@position] >= 2
        and not before.memory.is_lit(@position)
        and not before.meets_flame(action))
  }

  // Each injury counts once, and none heals.
  claim @injuries == before.injuries + if is_turn and @report.injury is not none { 1 } else { 0 }

  // She never ends up in a flame without having felt it before she acted.
  claim if before.heat() returns warning {
    if is_turn and @crater.is_aflame(@position) { warning.threatens(action) }
  }

  // Nor is she ever burned without it, even by a flame that then moves on.
  claim if before.heat() returns warning {
    if is_turn and @report.injury == :burn { warning.is_felt() and warning.threatens(action) }
  }

  // The only injury that comes with no heat is a fall on a dam in the dark.
  claim if before.heat() returns warning {
    if @injuries != before.injuries and not warning.threatens(action) {
      @report.injury == :fall
        and before.crater.is_dam(@position)
        and not light.is_lit(@position, before.crater.time)
    }
  }

  if @outcome() is not none { return }
  to = destination(@crater, @position, action) else {
    @report = Report { is_blocked: true }
    return
  }

  next = @crater.after_turn()
  found = @stations.first_where(station => station.cell == to)?.instrument
  @report = Report { injury: injury(@crater, next, @position, to), found }
  if @report.injury is not none { @injuries += 1 }
  @stations.retain(station => station.cell != to)
  @position = to
  @crater = next
  watch(@crater, edit @memory, edit @pencil)
  @pencil = @pencil.after_feeling(@position, @heat())
}
