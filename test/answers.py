#!/usr/bin/env python3
# Runs the built program, PROGRAM, on a terminal that answers and then stops reading. Only a real
# terminal has a buffer that takes a small frame unread, and keeps unread answers for the shell.
import os
import pty
import re
import select
import struct
import subprocess
import termios
import time
import tty
from fcntl import ioctl

REQUEST = re.compile(rb"\x1b\[(\d+;\d+)H\x1b\[6n")


def play(palette):
    keyboard, terminal = pty.openpty()
    ioctl(terminal, termios.TIOCSWINSZ, struct.pack("HHHH", 24, 80, 0, 0))
    output, answered = b"", 0

    def read(seconds):
        """Takes the program's output for this long, and answers each request for the cursor."""
        nonlocal output, answered
        end = time.monotonic() + seconds
        while select.select([keyboard], [], [], max(end - time.monotonic(), 0))[0]:
            output += os.read(keyboard, 1 << 16)
            for request in REQUEST.finditer(output, answered):
                os.write(keyboard, b"\x1b[" + request[1] + b"R")
                answered = request.end()

    def wait_for(*texts):
        """Reads until the output has one of these texts, and returns which."""
        for _ in range(100):
            read(0.1)
            for text in texts:
                if text.encode() in output:
                    read(0.3)
                    return text
        raise AssertionError(f"it didn't show {texts}")

    def type_unread(keys):
        for key in keys:
            os.write(keyboard, key.encode())
            time.sleep(0.3)
        time.sleep(1)

    command = [os.environ["PROGRAM"], "--seed", "0"]
    game = subprocess.Popen(
        command, stdin=terminal, stdout=terminal, env=palette, start_new_session=True
    )
    try:
        wait_for("Press any key")
        for turn, key in enumerate("\rdsss"):
            os.write(keyboard, key.encode())
            wait_for(f"{140 - turn} turns left")

        type_unread("ds")
        assert wait_for("burns you!", "You flinch") == "You flinch", "she was burned with no warning"
        os.write(keyboard, b"\r")
        wait_for("burns you!")

        type_unread("wqy")
        wait_for("\x1b[?1049l")
        assert game.wait(10) == 0
        tty.setraw(terminal, termios.TCSANOW)
        assert not select.select([terminal], [], [], 0.2)[0], "an answer was left for the shell"
    finally:
        game.kill()
        game.wait()


play({"TERM": "xterm"})
play({"TERM": "xterm", "NO_COLOR": "1"})
play({"TERM": "xterm", "COLORTERM": "truecolor"})
