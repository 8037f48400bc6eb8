#!/usr/bin/env python3
# Runs the built program on a terminal that answers and then stops reading. Only a real terminal has
# a buffer that takes a small frame unread, and keeps unread answers for the shell.
import time

from pseudo_terminal import PALETTES, Terminal

for palette in PALETTES:
    with Terminal(answers=True, env=palette) as terminal:
        terminal.walk_near_a_flame()
        terminal.press("ds", pause=0.3)
        time.sleep(1)
        shown = terminal.wait_for("burns you!", "You flinch")
        assert shown == "You flinch", "she was burned with no warning"
        terminal.press("\r")
        terminal.wait_for("burns you!")

        terminal.press("wqy", pause=0.3)
        time.sleep(1)
        terminal.expect_clean_exit()
