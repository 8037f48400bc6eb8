// When a key that may be held stops her, and what ends a stop.
import random
import ./crater { Vent }
import ./main { last_screen, on_crater_0, one_at_a_time, screen_after }
import ./player { Player, Tap }
import ./scenes {
  among_new_dams, in_a_flames_path, toward_dams, toward_new_dams, two_steps_from_a_flame,
}
import ./screens { her_place, line_of }
import ./sketches { game_in, spurt }

with main

// ---- At the heat ----

test "a held key stops at the heat, and Enter takes one more step" {
  var player = Player(), text = player.press("\r")
  for _ in 0..50 {
    player.session.advance(30ms)
    text = player.press("d")
  }

  expect text.contains("HEAT on") and text.contains("You flinch") and player.app.game.injuries == 0
  stopped_at = player.app.game.position
  expect text.contains("Press Enter to do it anyway.")
  expect not player.press(each("\r", "\r\r\r")).contains("You flinch")
  expect player.app.game.position == stopped_at + 1
}

test "a held key stops at the heat, however long the keyboard takes to begin repeating" {
  var player = two_steps_from_a_flame()
  expect player.type_slowly("w").contains("HEAT on")
  warned = player.app.game
  text = player.keep_holding("w", each(30ms, 250ms, 500ms, 660ms, 999ms))
  expect player.app.game == warned and text.contains("HEAT on") and text.contains("You flinch")

  // The flame was really there, and she may still choose to walk into it.
  expect player.press("\r").contains("Blue fire burns you!")
}

test "no timing of a held key's repeats can burn her" (pauses: List<u16>) {
  var player = two_steps_from_a_flame()
  _ = player.type_slowly("w")
  warned = player.app.game
  for pause in pauses { _ = player.press_after(Duration.from_ms(pause), "w") }
  expect player.app.game == warned
}

test "a key that's tapped, and then held, stops at the heat too" {
  var player = two_steps_from_a_flame()
  _ = player.type_slowly("w")
  warned = player.app.game
  _ = player.press_after(each(100ms, 600ms), "w")
  _ = player.keep_holding("w", 500ms)
  expect player.app.game == warned
}

test "a key that's held to close the briefing or a question doesn't go on into the heat" {
  var player = two_steps_from_a_flame()
  _ = player.type_slowly("w")
  warned = player.app.game
  _ = player.type_slowly(each("?w", "??w", "qw", "2w", "p"))
  _ = player.keep_holding("w", 500ms)
  expect player.app.game == warned
}

test "a key that's held while the window grows doesn't go on into the heat" {
  var player = two_steps_from_a_flame()
  _ = player.type_slowly("w")
  warned = player.app.game
  player.session.resize((60, 20))
  _ = player.type_slowly("w")
  player.session.resize((80, 24))
  _ = player.press("")
  _ = player.keep_holding("w", 500ms)
  expect player.app.game == warned
}

test "on a terminal, a held key stops at the warning, which stays on the screen" {
  run_as_written()
  Env.arguments = ["--seed", "0"]
  (Terminal.columns, Terminal.rows) = each((80, 24), (133, 51))
  for i, key in "\r......dddswwwwdw".char_list() { Stdin.after(2s * (i + 1), "{key}") }

  // That w was pressed at 34 s, and is held.
  for repeat in 0..30 { Stdin.after(34.5s + 30ms * repeat, "w") }
  Stdin.after(40s, "\x03")
  expect main.main() == 130
  screen = last_screen()
  expect screen.contains("HEAT on") and screen.contains("You flinch")
  expect screen.contains("124 turns left") and screen.contains("♥♥♥")
}

test "a held key stops at the warning, even if the terminal stalls" {
  run_as_written()
  Env.arguments = ["--seed", "0"]
  for i, key in "\r......dddswwwwdw".char_list() { Stdin.after(2s * (i + 1), "{key}") }

  // That w was pressed at 34 s, and is held. Its repeats pile up, and arrive together.
  Stdin.after(35.5s, "w".repeat(30))
  Stdin.after(40s, "\x03")
  expect main.main() == 130
  expect last_screen().contains("124 turns left") and last_screen().contains("♥♥♥")
}

test "a held Space waits through heat at her side, and stops at heat underfoot" {
  var player = in_a_flames_path()
  _ = player.press(" ")
  text = player.keep_holding(" ", 500ms)
  expect text.contains("HEAT UNDERFOOT") and text.contains("135 turns left")
  expect player.app.game.injuries == 0
}

test "another key works within a tenth of a second in the heat, so she can back away" {
  var player = two_steps_from_a_flame()
  cool_cell = player.app.game.position
  _ = player.type_slowly("w")
  expect not player.press_after(100ms, "s").contains("You flinch")
  expect player.app.game.position == cool_cell
}

test "the warning doesn't send her onto a dam in the dark" {
  var player = Player(0)
  text = player.type_slowly("\r" + "dsd.ddsasswdwddsds".char_list().map(key => "{key}\r").join(""))
  expect text.contains("HEAT UNDERFOOT") and player.press("w").contains("You fall on a dam")
  expect not text.contains("any direction")
}

// ---- At a dam on her map ----

test "a held key stops short of each dam on her map, and Enter goes on" {
  held = one_at_a_time(toward_dams + "d".repeat(20))
  (more, turns, hearts, stops) =
    each(("", 122, "♥♥♥", true), ("\r", 121, "♥♥♡", false), ("\rd", 121, "♥♥♡", true))
  screen = screen_after(0, held + one_at_a_time(more))
  expect screen.contains("{turns} turns left") and screen.contains(hearts)
  expect screen.contains("You stop short of a dam. Press Enter to go on anyway.") == stops
}

test "a held key stops at a dam under a letter or a flame, and the heat's line comes first" {
  // The vent's first blobs made a dam there. It may still be pouring.
  (rests, line) = each((250, "You stop short of a dam."), (0, "You flinch from the heat."))
  vent = Vent { ..spurt(2, warmth: 0, pours: 2), rests: u8(rests) }
  game = game_in(["55555"], [vent], camera: each(2, 3), exit: 4)
  var player = Player.with_game(game)
  _ = player.press("\r" + " ".repeat(20) + "d")
  expect player.keep_holding("d", 500ms).contains(line)
  expect player.app.game.position == 1 and player.app.game.injuries == 0
  _ = player.press("\r")
  expect player.app.game.position == 2 and player.app.game.injuries == 1
}

test "a first press doesn't stop at a dam" {
  screen = screen_after(0, one_at_a_time(toward_dams + "dddddd d"))
  expect screen.contains("You fall")
    and screen.contains("120 turns left")
    and screen.contains("♥♥♡")
}

test "a repeat doesn't stop at a dam that she hasn't seen" {
  screen = screen_after(0, one_at_a_time("dddddddddddsss.aaaa"))
  expect screen.contains("You fall")
    and screen.contains("121 turns left")
    and screen.contains("♥♥♡")
}

test "nor at one that's lit" {
  screen = screen_after(1, one_at_a_time("dddddsdd"))
  expect screen.contains("132 turns left") and screen.contains("♥♥♥")
  expect not screen.contains("You stop short")
}

// ---- After a fall ----

test "a held key stops after each fall, and Enter goes on" {
  held = toward_new_dams + "s".repeat(20)
  (more, turns, hearts, stops) = each(
    ("", 110, "♥♥♡", true),
    ("\r", 109, "♥♡♡", false),
    ("\rs", 109, "♥♡♡", true),
    ("\rsps", 109, "♥♡♡", true),
  )

  screen = screen_after(40, one_at_a_time(held + more))
  expect screen.contains("{turns} turns left") and screen.contains(hearts)
  expect screen.contains("You stop after your fall. Press Enter to go on anyway.") == stops
}

test "a first press doesn't stop after a fall" {
  screen = screen_after(40, one_at_a_time(toward_new_dams + "ssa"))
  expect screen.contains("109 turns left") and screen.contains("♥♥♡")
  expect screen.contains("HEAT on 1 side") and not screen.contains("Press Enter")
}

test "after a fall she stops whatever lies ahead, but only at a repeat of that step" {
  (keys, stops) = each(
    ("dd", true),
    ("ss\rs", true),  // The crater's wall is ahead.
    ("ss\rs\rs", true),
    ("dw?dd", true),
    ("dwd", false),
    ("d?ss", false),
    ("d  ", false),
    ("d ?dd", false),
  )

  var player = among_new_dams()
  expect player.press(keys).contains("You stop after your fall.") == stops
}

test "whatever came before, no key that's held makes her fall twice" {
  var rng = random.new(0), falls = 0
  start = among_new_dams().app
  for _ in 0..40 {
    var player = Player.resuming(start)
    for _ in 0..6 {
      injuries = player.app.game.injuries
      _ = player.press(Tap.all[rng.below(Tap.all.size)].key.repeat(3))
      expect player.app.game.injuries <= injuries + 1
      falls += player.app.game.injuries - injuries
    }
  }

  expect falls >= 20
}

// ---- Other keys during a stop, or between repeats ----

test "Enter insists only straight after a flinch, so holding it to close a page is safe" {
  var player = two_steps_from_a_flame()
  _ = player.press("w")
  warned = player.app.game
  _ = player.press(each("", "w?", "wq", "wz", "wp", "w2"))
  _ = player.keep_holding("\r", 500ms)
  expect player.app.game == warned
}

test "Ctrl-L and an arrow with Shift leave a flinch up, and Enter then goes on" {
  keys: List<Text> = ["\x0c", "\x1b[1;2C", "\r"]
  count = each(0..=3)
  screen = screen_after(0, one_at_a_time("dsssdd") + keys[..count])
  (turns, place) = if count < 3 { (135, (2, 12)) } else { (134, (3, 12)) }
  expect screen.contains("You flinch") == (count < 3) and her_place(screen) == place
  expect screen.contains("{turns} turns left") and screen.contains("♥♥♥")
}

test "Escape ends a flinch, but doesn't make the next repeat a first press" {
  escaped = on_crater_0("dsssdd\x1b")
  expect line_of(escaped.text(), :bottom).starts_with("arrows walk")
    and escaped.text().contains("135 turns left")
  expect on_crater_0("dsssdd\x1b\r").runs() == escaped.runs()
  again = on_crater_0("dsssdd\x1b\rd").text()
  expect again.contains("You flinch") and again.contains("135 turns left")
}

test "p ends a flinch, but doesn't make the next repeat a first press" {
  (more, stops) = each(("d", true), ("dp\r", false), ("dp\rd", true))
  screen = on_crater_0(toward_dams + "dddddd" + more).text()
  expect screen.contains("122 turns left") and screen.contains("♥♥♥")
  expect screen.contains("You stop short of a dam.") == stops
}

test "the key that comes back from a look ahead counts toward a repeat" {
  (more, stops) = each(("d", false), ("dd", true))
  screen = on_crater_0(toward_dams + "dddddd 2" + more).text()
  expect screen.contains("121 turns left") and screen.contains("♥♥♥")
  expect screen.contains("You stop short of a dam.") == stops and not screen.contains("Looking")
}
