// Wanders through whole games by pressing keys, and checks all that the player's screen says
// against the model.
import random { Rng }
import extra/tui { Color, Frame, Style }
import ./app { App }
import ./game { Expedition, Game }
import ./model { Model, Place, history, place_of, steps }
import ./player { Player }
import ./screens { Line, single_spaced }
import ./sketches { generated }
import ./tally { Tally }

// What a player reads in one cell of the map.
data Reading { symbol: Char, age: Int, is_lit: Bool, is_underlined: Bool, shade: Shade }

// What a player would call a cell's color.
data Shade { hue: Hue, is_pale: Bool }
type Hue = gray | faint_yellow | yellow | blue | violet

fn shade_of(color: Color) -> Shade {
  :rgb(r, g, b) = color else panic("the map has no color here")
  (red, green, blue) = (Int(r), Int(g), Int(b))
  hue: Hue = if blue >= green + 40 {
    if red > green { :violet } else { :blue }
  } else if green >= blue + 60 {
    :yellow
  } else if green >= blue + 10 {
    :faint_yellow
  } else {
    :gray
  }

  Shade { hue, is_pale: 3 * red + 6 * green + blue >= 1000 }
}

data Screen { top_line: Text, map: Map<Place, Reading>, warning: Text, news: Text, help: Text }

// The three characters of each place on the map, with their styles.
fn glyphs_by_place(frame: Frame, rock: [Place]) -> Map<Place, List<(Char, Style)>> {
  rows = frame.runs().map(runs => {
    glyphs = runs.flat_map(run => run.text.char_list().map(c => (c, run.style)))
    glyphs + List.filled(80 - glyphs.size, (' ', Style {}))
  })

  Map.of(rock, ((x, y)) => ((x, y), copy rows[1 + y][1 + 3 * x..4 + 3 * x]))
}

// With no colors, the lit cells are the ones in reverse video.
fn read_cell(glyphs: [(Char, Style)], colored: [(Char, Style)]) -> Reading {
  var age = 0
  for (digit, _) in glyphs[1..] {
    if digit != ' ' { age = age * 10 + Int(digit) - Int('₀') }
  }

  (symbol, style) = glyphs[0]

  // A landmark or a mark has its own color, so the cell's is behind the age.
  background = colored[1].1.background
  if symbol is '!' | '?' {
    expect shade_of(colored[0].1.background) == Shade { hue: :gray, is_pale: glyphs[1].1.reverse }
    expect style.reverse == glyphs[1].1.reverse
  } else {
    expect is_landmark(symbol) or colored[0].1.background == background
  }

  expect colored[0].1.underline == style.underline
  Reading {
    symbol,
    age,
    is_lit: glyphs[1].1.reverse,
    is_underlined: style.underline,
    shade: shade_of(background),
  }
}

// She takes her time over it, so its timers run out.
fn Player.read_screen(edit self, rock: [Place]) -> Screen {
  (plain, colored) = (@render(:no_color), @render(:true_color))
  while @session.next_timeout() is some(step) {
    @session.advance(step)
    _ = @render(:no_color)
  }

  lines = plain.text().lines().map(line => single_spaced(line))
  expect colored.text().lines().map(line => single_spaced(line)) == lines

  // A warning is a bar that stands out, with or without colors.
  for frame in [plain, colored] {
    for run in frame.runs()[Line.heat.row] {
      if run.text.contains("HEAT") {
        expect run.style.reverse and run.style.color != run.style.background
      }
    }
  }

  (glyphs, in_color) = (glyphs_by_place(plain, rock), glyphs_by_place(colored, rock))
  map = Map.of(rock, place => (place, read_cell(glyphs[place], in_color[place])))
  Screen {
    top_line: lines[Line.top.row],
    map,
    warning: lines[Line.heat.row],
    news: lines[Line.advice.row],
    help: lines[Line.bottom.row],
  }
}

fn is_landmark(symbol: Char) -> Bool { "@XSTGMC".char_list().has(symbol) }

// The hidden half of the cell must be as it was `age` turns ago, and the other half as it is now.
fn check_cell(models: [Model], time: Int, place: Place, seen: Reading) {
  ground = models[if seen.is_lit { time } else { time - seen.age }]
  fire = models[if seen.is_lit { time - seen.age } else { time }].molten.get(place)
  layers = ground.layers.get(place) else 0
  is_dam = layers >= 2
  hue: Hue = if fire is some(blobs) {
    if blobs.any(moves => moves < 2) { :violet } else { :blue }
  } else {
    [Hue.gray, :faint_yellow, :yellow][min(layers, 2)]
  }

  expect seen.shade == Shade { hue, is_pale: seen.is_lit }
  if is_landmark(seen.symbol) {
    expect seen.is_underlined == (fire is not none or is_dam)
    return
  }

  // Whatever else is in the cell, she can tell whether it's a dam.
  expect ("⇑⇒⇓⇐#".char_list().has(seen.symbol) or seen.is_underlined) == is_dam

  by_slope = if fire is some(blobs) {
    if seen.is_lit { "△▷▽◁◇" } else if blobs.any(moves => moves < 2) { "▴▴▴▴▴" } else { "▲▲▲▲▲" }
  } else if is_dam {
    "⇑⇒⇓⇐#"
  } else if ground.vents.has(place) {
    "ΩΩΩΩΩ"
  } else {
    "↑→↓←·"
  }

  expect seen.symbol == by_slope.char_list()[ground.way_down(place) else 4]
}

// A cell that the pencil draws has the age and the light that it had, and its mark or its ground.
fn check_penciled_cell(ground: Model, place: Place, mark: Char?, plain: Reading, seen: Reading) {
  layers = ground.layers.get(place) else 0
  is_dam = layers >= 2
  by_slope = if is_dam { "⇑⇒⇓⇐#" } else if ground.vents.has(place) { "ΩΩΩΩΩ" } else { "↑→↓←·" }
  (symbol, is_underlined) = if is_landmark(plain.symbol) {
    (plain.symbol, mark is not none or is_dam)
  } else {
    (mark else by_slope.char_list()[ground.way_down(place) else 4], mark is not none and is_dam)
  }

  shade = Shade { hue: [Hue.gray, :faint_yellow, :yellow][min(layers, 2)], is_pale: plain.is_lit }
  expect seen == Reading { ..plain, symbol, is_underlined, shade }
}

// Turns the pencil on, looks some turns ahead, and comes back to the `plain` screen.
fn Player.check_pencil(edit self, models: [Model], tally: Tally, turns: Int, plain: Screen) {
  (rock, game) = (models[0].rock.keys(), @app.game)
  for (key, ahead) in [("p", 0), ("{turns}"[..], turns)] {
    @session.send_keys(key)
    screen = @read_screen(rock)
    expect screen.top_line == plain.top_line and screen.warning == plain.warning
    marks = tally.ahead(models[0].vents.keys(), ahead)
    for place, seen in screen.map {
      was = plain.map[place]
      if was.is_lit or ahead > 0 {
        ground = models[if was.is_lit { tally.time } else { tally.time - was.age }]
        check_penciled_cell(ground, place, marks.get(place), was, seen)
      } else {
        expect seen == was
      }
    }
  }

  @session.send_keys("\rp")
  _ = @render(:no_color)
  expect @app.game == game
}

// The model's own account of her trip. `letters` has the instruments that are left.
data Trip { time: Int, here: Place, exit: Place, letters: Map<Place, Char>, injuries: Int = 0 }

// The words that end the game, or none while it goes on.
fn Trip.ending(self) -> Text? {
  if @injuries == 3 { return "You're too hurt" }
  if @letters.is_empty() and @here == @exit { return "You're out" }
  if @time == 180 { "The fifth dawn" } else { none }
}

fn check_trip(models: [Model], trip: Trip, screen: Screen) {
  for place, seen in screen.map {
    landmark: Char? = if place == trip.here {
      '@'
    } else if place == trip.exit {
      'X'
    } else {
      trip.letters.get(place)
    }

    expect if landmark is some(letter) {
      seen.symbol == letter
    } else {
      not is_landmark(seen.symbol)
    }
  }

  left = trip.letters.values()
  kit = "STGMC".char_list().map(letter => if left.has(letter) { "{letter}" } else { "✓" }).join(" ")
  hearts = ["♥♥♥", "♥♥♡", "♥♡♡", "♡♡♡"][trip.injuries]
  turns = (180 - trip.time).with_noun("turn", "turns")
  wait = if creeps(models, trip.time) { 1 } else { 2 }
  creep = if trip.ending() is none { " creep in {wait}" } else { "" }
  expect " {screen.top_line}".ends_with(" {turns} left{creep} {kit} {hearts}")
  if trip.time < 180 {
    expect screen.top_line.starts_with(clock(trip.time, screen.map[trip.here]))
  }
}

// The time of day, as it follows from the age in her own cell.
fn clock(time: Int, here: Reading) -> Text {
  since_dawn = here.age - 1 + if here.is_lit { 0 } else { 20 }
  day = (time - since_dawn) / 36
  if here.is_lit {
    "Day {day} of 4 dusk here in {20 - since_dawn} "
  } else if day == 4 {
    "Night 4 of 4 {180 - time} turn"
  } else {
    "Night {day} of 4 dawn here in {36 - since_dawn} "
  }
}

// `is_hot` is for her four sides, and then for where she stands.
fn check_warning(warning: Str, is_hot: [Bool]) {
  hot_sides = is_hot[..4].count(hot => hot)
  expect warning.contains("HEAT") == is_hot.has(true)
  expect warning.contains("Cool air") == not is_hot.has(true)
  expect warning.contains("UNDERFOOT") == is_hot[4]
  expect warning.contains("on {hot_sides} side") == (hot_sides > 0)
}

// Whether the sulfur moves in the turn that begins at this time.
fn creeps(models: [Model], time: Int) -> Bool { models[time].molten != models[time + 1].molten }

// Following the advice must give the number of times that each old flame has crept.
fn check_advice(models: [Model], time: Int, screen: Screen) {
  rounds_up = screen.top_line.contains("creep in 2")
  expect screen.news.ends_with(if rounds_up { "rounded up." } else { "rounded down." })
  for _, seen in screen.map {
    if "△▷▽◁◇".char_list().has(seen.symbol) {
      arrows = if rounds_up { seen.age.ceil_div(2) } else { seen.age / 2 }
      expect arrows
        == List.filled_by(seen.age, i => creeps(models, time - 1 - i)).count(moved => moved)
    }
  }
}

// Presses t in a copy of her game, whose screen is `before`, and returns the name of what happened.
fn check_long_wait(app: App, models: [Model], start: Trip, is_repeat: Bool, before: Screen) -> Str {
  var player = Player.resuming(app), trip = start
  player.session.send_keys("t")
  screen = player.read_screen(models[0].rock.keys())

  here = before.map[trip.here]
  change = trip.time + (if here.is_lit { 20 } else { 16 }) - (here.age - 1)
  while trip.time < change < 180 and trip.ending() is none {
    if models[trip.time..=trip.time + 1].any(model => model.molten.has(trip.here)) {
      // She has seen the warning of just the first turn.
      if is_repeat or trip.time > start.time { break }
      trip.injuries += 1
    }

    _ = trip.letters.swap_remove(trip.here)
    trip.time += 1
  }

  check_trip(models, trip, screen)
  for place, seen in screen.map { check_cell(models, trip.time, place, seen) }
  if change >= 180 {
    expect screen.news.starts_with("There's no time to wait for dawn.")
    return "no time to wait"
  }

  passed = (trip.time - start.time).with_noun("turn", "turns")
  expect screen.news.starts_with("You wait {passed}.")
  expect screen.news.contains("burns you") == (trip.injuries > start.injuries)
  if trip.injuries > start.injuries { return "wait in a flame" }
  if trip.time == change { "whole wait" } else { "wait cut short" }
}

// Plays at random until the game ends. Returns the name of each thing that she met, each time.
fn wander(edit rng: Rng, expedition: Expedition) -> List<Text> {
  models = history(expedition.crater)
  rock = models[0].rock.keys()
  var trip = Trip {
    time: 40,
    here: place_of(expedition.start),
    exit: place_of(expedition.exit),
    letters: Map.of(
      expedition.stations,
      station => (place_of(station.cell), station.instrument.letter.char_list()[0]),
    ),
  }

  var player = Player.with_game(Game.new(expedition))
  player.session.send_keys("\r")
  var screen = player.read_screen(rock), met = List<Text>(), last_choice: Int? = none
  var tally = Tally(models, trip.here), has_fallen = false
  loop {
    check_trip(models, trip, screen)
    for place, seen in screen.map { check_cell(models, trip.time, place, seen) }
    if trip.time % 5 == 0 or trip.ending() is not none {
      player.check_pencil(models, tally, 1 + trip.time % 9, screen)
    }

    if trip.ending() is some(words) {
      expect screen.warning.starts_with(words)
      return met + [words]
    }

    if screen.news.starts_with("The flames are a memory.") {
      check_advice(models, trip.time, screen)
      met.push("advice")
    }

    (now, next, here) = (models[trip.time], models[trip.time + 1], trip.here)
    targets = steps.map(((across, down)) => (here.0 + across, here.1 + down)) + [here]
    is_hot = targets.map(place => now.molten.has(place) or next.molten.has(place))
    check_warning(screen.warning, is_hot)
    hour = if screen.map[here].is_lit { "by day" } else { "by night" }
    if is_hot[..4].has(true) { met.push("heat beside her {hour}") }
    if is_hot[4] { met.push("heat underfoot {hour}") }
    if trip.time % 10 == 3 or is_hot[4] {
      met.push(check_long_wait(player.app, models, trip, last_choice == 4, screen))
    }

    // She shies from most flames, or few games would reach the later days.
    var choice = rng.below(5)
    while not rock.has(targets[choice]) or (is_hot[choice] and rng.below(8) > 0) {
      choice = rng.below(5)
    }

    (to, is_burned) = (targets[choice], is_hot[choice])
    is_dark_dam = (now.layers.get(to) else 0) >= 2 and not screen.map[to].is_lit
    falls = is_dark_dam and to != here and not is_burned
    remembered = models[trip.time - screen.map[to].age].layers.get(to) else 0
    is_mapped_dam = to != here and not screen.map[to].is_lit and remembered >= 2
    is_found = trip.letters.swap_remove(to) is not none
    (trip.time, trip.here) = (trip.time + 1, to)
    tally.watch(models)
    tally.feel(models, to)
    if is_burned or falls {
      trip.injuries += 1
      met.push(if falls { "fall" } else { "burn" })
    }

    // She has to insist on a repeat that the heat, her map or a fall warns against, and on no other
    // key.
    is_risky = if to == here { is_hot[4] } else { is_hot[..4].has(true) }
    player.session.send_keys(["w", "d", "s", "a", " "][choice])
    if last_choice == choice and (is_risky or is_mapped_dam or has_fallen) {
      stop = if is_risky {
        "You flinch from the heat."
      } else if is_mapped_dam {
        "You stop short of a dam."
      } else {
        "You stop after your fall."
      }

      stopped = player.read_screen(rock)
      expect stopped.help.starts_with(stop) and stopped.top_line == screen.top_line
      met.push(stop)
      player.session.send_keys("\r")
    }

    (last_choice, has_fallen) = (choice, falls)

    before = replace(edit screen, player.read_screen(rock))
    expect screen.news.contains("burns you") == is_burned
    expect screen.news.contains("You fall") == falls
    expect screen.news.contains("You pack") == is_found
    for place, seen in screen.map {
      was = before.map[place]
      expect seen.age == if seen.is_lit == was.is_lit { was.age + 1 } else { 1 }
    }
  }
}

test "every symbol, age and warning on the screen is true, at every turn of many games" {
  set_time_limit(480s)
  var rng = random.new(0), met = List<Text>()
  for seed in 0..30 {
    // Starting at an instrument puts her among the flows.
    usual = generated(seed)
    met += wander(edit rng, Expedition { ..copy usual, start: usual.stations[0].cell })
  }

  // These games have to go on meeting every case, or they'd pass without checking it.
  expect met.count(name => name == "burn") >= 10
  expect met.has("advice")
  expect met.has("fall") and met.has("You're too hurt") and met.has("The fifth dawn")
  expect met.has("You flinch from the heat.") and met.has("You stop short of a dam.")
  expect met.has("You stop after your fall.")
  expect met.has("whole wait") and met.has("wait cut short")
  expect met.has("wait in a flame") and met.has("no time to wait")
  for hour in ["by day", "by night"] {
    expect met.has("heat beside her {hour}") and met.has("heat underfoot {hour}")
  }
}
