// These tests run the real main on a terminal that answers, or is slow. Time is simulated.
import random
import server/scenarios
import ./main
import ./screens { her_place }
import ./xterm { Xterm }

// On crater 0, she's in cool air. A step east is heat, and a step south from there is a flame.
fn near_a_flame(take start: Xterm) -> Xterm {
  var terminal = start
  terminal.run_for(500ms)
  terminal.press("\rdsss")
  expect terminal.screen().contains("Cool air")
  terminal
}

test "a key that's pressed before the terminal has the warning doesn't burn her" with scenarios {
  palette = each("COLORTERM=truecolor", "TERM=xterm", "NO_COLOR=1")
  scenarios.run(main.main, autostart: false, settings: [palette], scene: () => {
    var terminal = near_a_flame(Xterm(0))
    if each(true, false) { terminal.is_stalled = true } else { terminal.lag = 1s }
    terminal.press("d", 300ms)
    terminal.press("s", 1s)
    terminal.is_stalled = false
    terminal.run_for(500ms)
    screen = terminal.screen()
    expect screen.contains("135 turns left") and screen.contains("♥♥♥")
    expect screen.contains("You flinch")
    terminal.press("\r", 1.5s)
    expect terminal.screen().contains("burns you!") and terminal.screen().contains("134 turns left")
  })
}

test "after a look at the warning she needs no Enter, whether or not it answers" with scenarios {
  scenarios.run(main.main, autostart: false, () => {
    var terminal = near_a_flame(Xterm { ..Xterm(0), answers: each(true, false) })
    terminal.press("d", each(100ms, 500ms))
    terminal.press("s")
    expect terminal.screen().contains("burns you!") and terminal.screen().contains("134 turns left")
  })
}

test "however slow it is, no key burns her that came before it had the warning" with scenarios {
  var rng = random.new(each(0..12))
  scenarios.run(main.main, autostart: false, () => {
    var terminal = near_a_flame(Xterm(0))
    terminal.lag = Duration.from_ms(rng.below(3000))

    // She steps into the heat, changes the screen as she likes, and goes on toward the flame.
    detour = ["", "p", "?z", "2z", "qz", "\x0c"][rng.below(6)]
    for key in "d{detour}{"s\r".repeat(10)}".chars {
      if terminal.screens.any(screen => screen.contains("HEAT on")) { break }
      terminal.is_stalled = rng.below(3) == 0
      terminal.press("{key}", Duration.from_ms(10 + rng.below(300)))
    }

    terminal.is_stalled = false
    terminal.run_for(4s)
    expect terminal.screen().contains("♥♥♥") and terminal.screen().contains("135 turns left")
  })
}

test "if an answer is lost, it asks again, and Enter then goes on" with scenarios {
  scenarios.run(main.main, autostart: false, () => {
    var terminal = near_a_flame(Xterm(0))
    terminal.answers = false
    terminal.press("d")
    terminal.answers = true
    terminal.press("s")
    expect terminal.screen().contains("You flinch")
    terminal.press("\r")
    expect terminal.screen().contains("burns you!")
  })
}

test "a turn that was drawn before the first answer has to be confirmed too" with scenarios {
  scenarios.run(main.main, autostart: false, () => {
    var terminal = Xterm { ..Xterm(0), lag: 3s }
    terminal.press("\rdsssd", 300ms)
    terminal.run_for(1.4s)
    expect terminal.screen().contains("140 turns left")
    terminal.press("s", 4s)
    expect terminal.screen().contains("You flinch") and terminal.screen().contains("♥♥♥")
  })
}

test "a key that changes the screen doesn't put off a turn that's on its way" with scenarios {
  scenarios.run(main.main, autostart: false, () => {
    var terminal = near_a_flame(Xterm(0))
    terminal.lag = 1s
    terminal.press("dp", 600ms)
    terminal.press("s", 2s)
    expect terminal.screen().contains("burns you!")
  })
}

test "an answer to no request doesn't make a silent terminal one that answers" with scenarios {
  scenarios.run(main.main, autostart: false, () => {
    var terminal = near_a_flame(Xterm { ..Xterm(0), answers: false })
    terminal.press("\x1b[24;80R\x1b[12;34R", 10ms)
    terminal.press("ds")
    expect terminal.screen().contains("burns you!")
  })
}

test "an answer that arrives a byte at a time is never a key" with scenarios {
  scenarios.run(main.main, autostart: false, () => {
    // Escape would close the briefing or end a flinch, a digit look ahead, and R restart.
    var terminal = Xterm { ..Xterm(0), byte_time: each(30ms, 80ms, 200ms) }
    terminal.run_for(5s)
    expect terminal.screen().contains("Press any key")
    terminal.press("\rdsssds", 0s)
    terminal.run_for(30s)
    expect terminal.screen().contains("You flinch") and terminal.screen().contains("135 turns left")
    expect not terminal.screens.any(screen => screen.contains("Looking"))
  })
}

test "an answer in the middle of an arrow, or after Escape, changes neither" with scenarios {
  scenarios.run(main.main, autostart: false, () => {
    (front, rest, row) = each(("\x1b", "[A", 8), ("\x1b[", "A", 8), ("\x1b", "s", 10))
    var terminal = Xterm { ..Xterm(0), lag: 200ms }
    terminal.press("\r", 1s)
    terminal.press("d", 100ms)
    terminal.press(front, 0s)
    terminal.run_for(500ms)
    terminal.press(rest, 0s)
    terminal.run_for(500ms)
    expect her_place(terminal.screen()) == (1, row)
  })
}

test "Escape works on a terminal that answers, even while an answer is late" with scenarios {
  scenarios.run(main.main, autostart: false, () => {
    var terminal = near_a_flame(Xterm(0))
    terminal.lag = each(0s, 1s)
    terminal.press("dq\x1b", 100ms)
    terminal.run_for(2 * terminal.lag)
    expect terminal.screens.any(screen => screen.contains("Give up this game?"))
    expect terminal.screen().contains("q quits")
  })
}

// Lets the terminal catch up, and checks that the program took every answer before it ended.
fn expect_clean_exit(edit terminal: Xterm, code: Int) {
  terminal.is_stalled = false
  terminal.run_for(2 * terminal.lag + 3s)
  expect terminal.program.exit_code() == code and terminal.to_send.is_empty()
}

test "no answer is left for the shell after a quit, however late it is" with scenarios {
  scenarios.run(main.main, autostart: false, () => {
    var terminal = near_a_flame(Xterm(0))
    (terminal.lag, terminal.is_stalled) = each((0s, false), (1s, false), (8s, false), (0s, true))
    terminal.press("dqy", each(10ms, 300ms))
    terminal.run_for(5s)
    expect_clean_exit(edit terminal, 0)
  })
}

test "nor after a quit that's ahead of the first answer, or a Ctrl-C" with scenarios {
  scenarios.run(main.main, autostart: false, () => {
    var terminal = Xterm { ..Xterm(0), lag: 1s }
    (pause, keys, code) = each((100ms, "q", 0), (100ms, "\rq", 0), (2s, "\rd\x03", 130))
    terminal.run_for(pause)
    terminal.press(keys, 100ms)
    expect_clean_exit(edit terminal, code)
  })
}

test "a quit doesn't wait for ever for an answer that was lost or wrong" with scenarios {
  scenarios.run(main.main, autostart: false, () => {
    var terminal = near_a_flame(Xterm(0))
    if each(true, false) {
      terminal.answers = false
      terminal.press("dq")
      terminal.answers = true
      terminal.press("y")
    } else {
      terminal.is_stalled = true
      terminal.press("dqy")
      terminal.pane.resize(60, 20)
      terminal.program.resize(60, 20)
    }

    expect_clean_exit(edit terminal, 0)
  })
}

test "Ctrl-C or a signal ends it even if the terminal has stopped answering" with scenarios {
  scenarios.run(main.main, autostart: false, () => {
    var terminal = near_a_flame(Xterm(0))
    terminal.answers = false
    terminal.press(each("d", "dqy"))
    if each(true, false) { terminal.press("\x03") } else { terminal.program.signal(:term) }
    terminal.run_for(1.5s)
    expect terminal.program.exit_code() is not none
  })
}

test "with no answer to wait for, it quits at once" with scenarios {
  scenarios.run(main.main, autostart: false, () => {
    var terminal = near_a_flame(Xterm { ..Xterm(0), answers: each(true, false) })
    terminal.press("qy", 50ms)
    expect terminal.program.exit_code() == 0
  })
}
