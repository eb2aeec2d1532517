"""For the scripts: runs the built program, $PROGRAM, on a terminal, and waits for what it shows."""
import contextlib
import fcntl
import os
import pty
import re
import select
import struct
import subprocess
import termios
import time

PATIENCE_SECONDS = 90


def words_in(output):
    """Spaces may be sent as moves of the cursor."""
    return " ".join(re.sub(r"\x1b\[[0-9;?]*[A-Za-z]", " ", output.decode(errors="replace")).split())


class Terminal:
    def __init__(self, keyboard, program):
        self.keyboard, self.program = keyboard, program

    def wait_for(self, text, limit=PATIENCE_SECONDS):
        began, output = time.monotonic(), b""
        while text not in words_in(output):
            assert time.monotonic() - began < limit, f"it didn't show {text} in {limit} s: {words_in(output)[-2000:]}"
            if select.select([self.keyboard], [], [], 0.05)[0]:
                output += os.read(self.keyboard, 65536)
        print(f"  {text}: {time.monotonic() - began:.2f} s")

    def press(self, keys, text, limit=PATIENCE_SECONDS):
        # Only changed cells are sent, so Ctrl-L asks for the whole screen.
        os.write(self.keyboard, keys + b"\x0c")
        self.wait_for(text, limit)

    def quit(self):
        """Returns the program's exit code."""
        os.write(self.keyboard, b"q")
        # On Linux, an error is how a read says that the program has closed the terminal.
        with contextlib.suppress(OSError):
            while os.read(self.keyboard, 65536):
                pass
        return self.program.wait()


@contextlib.contextmanager
def following_log(*options, rows=24, columns=80):
    """The program follows night.log, in the current folder."""
    keyboard, screen = pty.openpty()
    fcntl.ioctl(screen, termios.TIOCSWINSZ, struct.pack("4H", rows, columns, 0, 0))
    command = [os.environ["PROGRAM"], "night.log", *options]
    program = subprocess.Popen(command, stdin=screen, stdout=screen)
    os.close(screen)
    try:
        yield Terminal(keyboard, program)
    finally:
        program.kill()
        program.wait()
        os.close(keyboard)
