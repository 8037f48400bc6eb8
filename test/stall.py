#!/usr/bin/env python3
# Stops the terminal's output while she steps into the heat, and types a step into the flame before
# it resumes. No fake can stall as a real terminal does, so this runs the built program, PROGRAM.
import os
import pty
import select
import struct
import subprocess
import termios
import time
from fcntl import ioctl

keyboard, terminal = pty.openpty()
ioctl(terminal, termios.TIOCSWINSZ, struct.pack("HHHH", 24, 80, 0, 0))


def wait_for(*texts):
    """Reads the program's output until it has one of these texts, and returns which."""
    output = b""
    while True:
        for text in texts:
            if text.encode() in output:
                return text
        assert select.select([keyboard], [], [], 10)[0], f"it didn't show {texts}"
        output += os.read(keyboard, 1 << 16)


command = [os.environ["PROGRAM"], "--seed", "0"]
game = subprocess.Popen(command, stdin=terminal, stdout=terminal, start_new_session=True)
try:
    wait_for("Press any key")
    os.write(keyboard, b"\r")
    for turn, key in enumerate("dsss"):
        os.write(keyboard, key.encode())
        wait_for(f"{139 - turn} turns left")
        time.sleep(0.3)

    termios.tcflow(terminal, termios.TCOOFF)
    os.write(keyboard, b"d")
    time.sleep(0.3)
    os.write(keyboard, b"s")
    time.sleep(2)
    termios.tcflow(terminal, termios.TCOON)
    assert wait_for("You flinch", "burns you!") == "You flinch", "she was burned with no warning"
finally:
    game.kill()
    game.wait()
