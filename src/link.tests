// These tests run the real main on a terminal that answers, or is slow. Time is simulated.
import server/scenarios
import ./main
import ./xterm { Xterm }

// On crater 0, she's in cool air. A step east is heat, and a step south from there is a flame.
fn near_a_flame(take start: Xterm) -> Xterm {
  var terminal = start
  terminal.run_for(500ms)
  terminal.press("\rdsss")
  expect terminal.screen().contains("Cool air")
  terminal
}

test "a key that's pressed before the terminal has the warning doesn't burn her" with scenarios {
  palette = each("COLORTERM=truecolor", "TERM=xterm", "NO_COLOR=1")
  scenarios.run(main.main, autostart: false, settings: [palette], scene: () => {
    var terminal = near_a_flame(Xterm(0))
    if each(true, false) { terminal.is_stalled = true } else { terminal.lag = 1s }
    terminal.press("d", 300ms)
    terminal.press("s", 1s)
    terminal.is_stalled = false
    terminal.run_for(500ms)
    screen = terminal.screen()
    expect screen.contains("135 turns left") and screen.contains("♥♥♥")
    expect screen.contains("You flinch")
    terminal.press("\r", 1.5s)
    expect terminal.screen().contains("burns you!") and terminal.screen().contains("134 turns left")
  })
}

test "after a look at the warning she needs no Enter, whether or not it answers" with scenarios {
  scenarios.run(main.main, autostart: false, () => {
    var terminal = near_a_flame(Xterm { ..Xterm(0), answers: each(true, false) })
    terminal.press("d", each(100ms, 500ms))
    terminal.press("s")
    expect terminal.screen().contains("burns you!") and terminal.screen().contains("134 turns left")
  })
}
