// The lines of text above and below the map.
import extra/tui { Run, Style }
import ./crater
import ./game { Game, Heat, Instrument, Outcome, Report }
import ./light

const faint = Style { color: :rgb(150, 150, 150) }
const sunny = Style { color: :rgb(240, 210, 50), bold: true }
const starry = Style { color: :rgb(120, 160, 255), bold: true }
const orange = Style { color: :rgb(255, 150, 30), bold: true }
const red = Style { color: :rgb(255, 80, 70), bold: true }
const green = Style { color: :rgb(70, 220, 90), bold: true }
const alarm = Style { ..orange, reverse: true }

// The time of day where she stands, the time that's left, and when the sulfur next moves.
pub fn clock(state: Game) -> List<Run> {
  (here, time) = (state.position, state.memory.time)
  is_lit = state.memory.is_lit(here)
  (part, change) = if is_lit { ("Day", "dusk") } else { ("Night", "dawn") }
  left = Run {
    text: "{state.turns_left().with_noun("turn", "turns")} left",
    style: if state.turns_left() <= light.day_turns { red } else { Style {} },
  }

  if state.turns_left() == 0 { return [left] }

  // Time runs out at the west rim's fifth dawn, so she never sees her own.
  day = light.day_number(here, time)
  countdown = if is_lit or day < game.days {
    "   {change} here in {light.turns_to_change(here, time)}"
  } else {
    ""
  }

  creep = if state.outcome() is none { "   creep in {crater.turns_to_creep(time)}" } else { "" }
  [
    Run { text: "{part} {day} of {game.days}", style: if is_lit { sunny } else { starry } },
    Run { text: "{countdown}   " },
    left,
    Run { text: creep },
  ]
}

// The instruments that she has yet to fetch, and her health.
pub fn kit(state: Game) -> List<Run> {
  instruments = Instrument.all.map(instrument => {
    is_out = state.stations.any(station => station.instrument == instrument)
    if is_out {
      Run { text: "{instrument.letter} ", style: orange }
    } else {
      Run { text: "✓ ", style: green }
    }
  })

  hearts = "♥".repeat(game.max_injuries - state.injuries) + "♡".repeat(state.injuries)
  instruments + [Run { text: "  {hearts}", style: red }]
}

pub fn heat_line(heat: Heat) -> List<Run> {
  if not heat.is_felt() {
    return [Run { text: "Cool air. No step can burn you.", style: faint }]
  }

  sides = heat.sides.with_noun("side", "sides")
  text = if not heat.is_underfoot {
    " HEAT on {sides}. A step that way will burn you. "
  } else if heat.sides == 0 {
    " HEAT UNDERFOOT. Staying will burn you, but no step will. "
  } else {
    " HEAT UNDERFOOT, and on {sides}. Staying will burn you. "
  }

  [Run { text, style: if heat.is_underfoot { Style { ..red, reverse: true } } else { alarm } }]
}

// What just happened, or else what she can and can't trust here.
pub fn news(state: Game, report: Report, shows_marks: Bool = false) -> List<Run> {
  var runs = List<Run>()
  if report.turns_waited is some(turns) {
    runs.push(Run { text: "You wait {turns.with_noun("turn", "turns")}. " })
  }

  if report.is_too_late {
    runs.push(Run { text: "There's no time to wait for dawn. " })
  }

  if report.is_blocked { runs.push(Run { text: "You can't go that way. " }) }
  if report.injury == :burn { runs.push(Run { text: "Blue fire burns you! ", style: red }) }
  if report.injury == :fall {
    runs.push(Run { text: "You fall on a dam in the dark! ", style: red })
  }

  if report.found is some(instrument) {
    runs.push(Run { text: "You pack the {instrument.title}. ", style: green })
  }

  if state.outcome() is none {
    if report.found is not none and state.stations.is_empty() {
      runs.push(Run { text: "Now get out at X.", style: green })
    } else if state.position == state.exit {
      runs.push(Run { text: "Fetch every instrument first." })
    }
  }

  if not runs.is_empty() or state.outcome() is not none { return runs }
  is_lit = state.memory.is_lit(state.position)
  [Run { text: advice(is_lit, shows_marks, crater.turns_to_creep(state.memory.time)) }]
}

// If the sulfur has just crept, the odd turn in an age was a creep.
table advice(is_lit: Bool, shows_marks: Bool, turns_to_creep: Int) -> Str {
  true  | true | _ => "The pencil is a guess. ! is a flame you've tracked, and ? may be fresh sulfur."
  true  | _    | 1 => "The flames are a memory. They've moved half their age in arrows, rounded down."
  true  | _    | _ => "The flames are a memory. They've moved half their age in arrows, rounded up."
  false | _    | _ => "The ground is a memory. New dams have grown where sulfur has hardened."
}

pub fn verdict(state: Game, outcome: Outcome) -> List<Run> {
  spare = state.turns_left().with_noun("turn", "turns")
  injuries = state.injuries.with_noun("injury", "injuries")
  (text, style) = match outcome {
    :escaped => ("You're out with every instrument, {spare} to spare and {injuries}.", green)
    :too_hurt => ("You're too hurt to go on, and radio for rescue.", red)
    :out_of_time =>
      ("The fifth dawn reaches the west rim, and the helicopter leaves without you.", red)
  }

  [Run { text: " {text} ", style: Style { ..style, reverse: true } }]
}

pub fn hint(text: Str) -> List<Run> { [Run { text, style: faint }] }

pub fn warning(text: Str) -> List<Run> { [Run { text, style: orange }] }
