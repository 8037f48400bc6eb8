#!/usr/bin/env python3
# Stops the terminal's output while she steps into the heat, and types a step into the flame before
# it resumes. No fake can stall as a real terminal does, so this runs the built program.
import termios
import time

from pseudo_terminal import Terminal

with Terminal(answers=False) as terminal:
    terminal.walk_near_a_flame()
    termios.tcflow(terminal.device, termios.TCOOFF)
    terminal.press("ds", pause=0.3)
    time.sleep(2)
    termios.tcflow(terminal.device, termios.TCOON)
    shown = terminal.wait_for("burns you!", "You flinch")
    assert shown == "You flinch", "she was burned with no warning"
