#!/usr/bin/env python3
# Quits while the terminal isn't reading, and goes on typing. Neither those keys nor an answer may
# be left for the shell.
from pseudo_terminal import PALETTES, Terminal

for palette in PALETTES:
    with Terminal(answers=True, env=palette) as terminal:
        terminal.walk_near_a_flame()
        terminal.press("dqyabc", pause=0.3)
        terminal.expect_clean_exit()
