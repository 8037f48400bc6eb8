#!/usr/bin/env python3
# Presses Ctrl-Z while an answer is still to come, and then resumes the game. Only a real shell can
# stop a job and bring it back.
from pseudo_terminal import CRATER_0, PALETTES, Terminal

# Once the game has stopped, the shell shows the first line of its input, and then resumes the game.
SCRIPT = '"$@"; echo "the shell reads"; read -r line; echo "it got [$line]"; read -r line; fg'
SHELL = ["/bin/sh", "-m", "-c", SCRIPT, "sh", *CRATER_0]

for palette in PALETTES:
    with Terminal(answers=True, env=palette, command=SHELL) as terminal:
        terminal.walk_near_a_flame()
        terminal.press("d\x1a", pause=0.2)
        assert "\x1b[?1049l" in terminal.shown_until("the shell reads")
        terminal.press("\n")
        assert "it got []" in terminal.shown_until("it got"), "an answer was left for the shell"

        terminal.press("\n")
        assert "135 turns left" in terminal.shown_until("HEAT on 1 side")
        terminal.read(1)
        terminal.press("s")
        assert "134 turns left" in terminal.shown_until("burns you!")
        terminal.press("qy")
        terminal.expect_clean_exit()
