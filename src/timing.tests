// No key burns her until the turn has been shown. link.tests has terminals that answer.
import ./main { one_at_a_time, screen_after }
import ./player { Tap }
import ./scenes { among_flames }

with main

test "keys that arrive together can't burn her before the warning is drawn" {
  screen = screen_after(0, one_at_a_time("dsss") + [each("ds", "ds\r")])
  expect screen.contains("135 turns left") and screen.contains("♥♥♥")
  expect screen.contains("HEAT on 1 side") and screen.contains("You flinch")
}

test "once the warning is drawn, Enter takes the step that came too soon" {
  screen = screen_after(0, one_at_a_time("dsss") + [each("ds", "ds\r"), "\r"])
  expect screen.contains("Blue fire burns you!")
  expect screen.contains("134 turns left") and screen.contains("♥♥♡")
}

test "after a look at the warning, a first press needs no Enter" {
  screen = screen_after(0, one_at_a_time("dsssds"))
  expect screen.contains("Blue fire burns you!") and screen.contains("134 turns left")
}

test "a step that arrives with t can't burn her before the warning is drawn" {
  screen = screen_after(0, one_at_a_time("dsss") + ["ts\r"])
  expect screen.contains("124 turns left") and screen.contains("♥♥♥")
  expect screen.contains("You flinch")
}

test "steps and waits that nothing threatens can be typed ahead" {
  var player = among_flames()
  expect player.press(" d  ").contains("HEAT on 2 sides") and player.app.game.turns_left() == 135
}

test "time that passes with the warning off the screen doesn't count as showing it" {
  var player = among_flames()
  if each(true, false) {
    _ = player.press(each("d?", "d??"))
    _ = player.press_after(1s, "z")
  } else {
    _ = player.press("d")
    player.session.resize((60, 20))
    _ = player.press("")
    player.pause(1s)
    player.session.resize((80, 24))
  }

  expect player.press("w\r").contains("You flinch") and player.app.game.injuries == 0
  expect player.press_after(100ms, "\r").contains("Blue fire burns you!")
}

test "nor does the time that it took to play the keys before it" {
  var player = among_flames()
  _ = player.press("d")
  player.session.advance(400ms)
  expect player.press("w").contains("You flinch") and player.app.game.injuries == 0
}

test "a look ahead has the heat line, so it counts as showing the warning" {
  var player = among_flames()
  expect player.press("d2").contains("HEAT on 2 sides")
  expect player.press_after(100ms, "zw").contains("Blue fire burns you!")
}

table Window | size: (Int, Int) {
  usual      | (80, 24)
  wide       | (100, 24)
  tall       | (80, 30)
  small      | (60, 20)
}

// Keys that arrive together, after a pause.
data Burst { pause_ms: u8, window: Window, taps: List<Tap> }

test "however keys arrive, she's burned only in a turn whose warning was drawn" (
  bursts: List<Burst>,
) {
  var player = among_flames(), warned_turns = Set<Int>(), burned_turns = Set<Int>()
  for burst in bursts {
    player.session.resize(burst.window.size)
    player.pause(Duration.from_ms(burst.pause_ms))
    player.session.send_keys(burst.taps.map(tap => tap.key).join(""))
    frame = player.render_watching(:true_color, state => {
      if state.game.report.injury == :burn { burned_turns.add(state.game.turns_left() + 1) }
    })

    expect warned_turns.has_all(burned_turns)
    if player.app.game.outcome() is not none { return }
    if frame.text().contains("HEAT on") or frame.text().contains("HEAT UNDERFOOT") {
      warned_turns.add(player.app.game.turns_left())
    }
  }
}
