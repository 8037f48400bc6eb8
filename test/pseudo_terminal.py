"""A real terminal of 80 by 24, on which the scripts here run the built program, PROGRAM."""
import os
import pty
import re
import select
import struct
import subprocess
import termios
import time
import tty
from fcntl import ioctl

CRATER_0 = [os.environ["PROGRAM"], "--seed", "0"]

# The palette sets a frame's size, and so whether it fits in the terminal's buffer unread.
PALETTES = [
    {"TERM": "xterm"},
    {"TERM": "xterm", "NO_COLOR": "1"},
    {"TERM": "xterm", "COLORTERM": "truecolor"},
]

CURSOR_REQUEST = re.compile(rb"\x1b\[(\d+;\d+)H\x1b\[6n")


class Terminal:
    """Runs a command until its `with` ends. It reads the output only in `read` and `wait_for`."""

    def __init__(self, answers, env=None, command=CRATER_0):
        self.answers = answers
        self.output, self.answered, self.seen = b"", 0, 0
        self.keyboard, self.device = pty.openpty()
        ioctl(self.device, termios.TIOCSWINSZ, struct.pack("HHHH", 24, 80, 0, 0))
        self.process = subprocess.Popen(
            command,
            stdin=self.device,
            stdout=self.device,
            stderr=self.device,
            env=env,
            start_new_session=True,
            preexec_fn=lambda: ioctl(0, termios.TIOCSCTTY, 0),  # A shell needs this to run jobs.
        )

    def __enter__(self):
        return self

    def __exit__(self, *_):
        os.close(self.keyboard)  # The hang-up ends any job that a shell has started.
        self.process.kill()
        self.process.wait()

    def press(self, keys, pause=0):
        """Presses each of these keys, and lets this many seconds pass after it."""
        for key in keys:
            os.write(self.keyboard, key.encode())
            time.sleep(pause)

    def read(self, seconds):
        """Takes the output for this long. A terminal that answers says where its cursor is."""
        end = time.monotonic() + seconds
        while select.select([self.keyboard], [], [], max(end - time.monotonic(), 0))[0]:
            self.output += os.read(self.keyboard, 1 << 16)
            if self.answers:
                for request in CURSOR_REQUEST.finditer(self.output, self.answered):
                    os.write(self.keyboard, b"\x1b[" + request[1] + b"R")
                    self.answered = request.end()

    def wait_for(self, *texts):
        """Reads until the new output has one of these texts, and a little more. Returns which."""
        for _ in range(100):
            self.read(0.1)
            for text in texts:
                if text.encode() in self.output[self.seen :]:
                    self.read(0.3)
                    self.seen = len(self.output)
                    return text
        raise AssertionError(f"it didn't show {texts}, but {self.output[-500:]}")

    def shown_until(self, text):
        """Waits for this text, and returns all the output since the last wait."""
        start = self.seen
        self.wait_for(text)
        return self.output[start:].decode()

    def walk_near_a_flame(self):
        """Leaves her in cool air. A step east is heat, and a step south from there is a flame."""
        self.wait_for("Press any key")
        for turn, key in enumerate("\rdsss"):
            self.press(key)
            self.wait_for(f"{140 - turn} turns left")

    def expect_clean_exit(self):
        """Reads until the program gives the terminal back, and checks what the shell would get."""
        self.wait_for("\x1b[?1049l")
        assert self.process.wait(10) == 0
        tty.setraw(self.device, termios.TCSANOW)
        assert not select.select([self.device], [], [], 0.2)[0], "input was left for the shell"
