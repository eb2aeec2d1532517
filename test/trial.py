#!/usr/bin/env python3
"""Times the trial's keys in the built program, $PROGRAM, on long queues and on the largest shots."""
import fcntl
import json
import os
import pty
import re
import select
import struct
import subprocess
import termios
import time

MACHINES = 500
PATIENCE_SECONDS = 60


def write_log(shots):
    """Each shot is its number of waiting renders, their seconds and its priority."""
    now = time.strftime("%Y-%m-%dT%H:%M:%SZ", time.gmtime())
    with open("night.log", "w") as log:
        for index in range(max(len(shots), MACHINES)):
            waiting, seconds, priority = shots[index % len(shots)]
            common = {"at": now, "shot": f"shot{index % len(shots)}", "version": 1}
            plan = {"first": 0, "last": waiting, "layers": ["beauty"], "priority": priority}
            done = {"frame": 0, "layer": "beauty", "machine": f"node{index}", "seconds": seconds}
            print(json.dumps({"event": "shot", **common, **plan}), file=log)
            print(json.dumps({"event": "done", **common, **done, "bytes": 40_000_000}), file=log)


def words_in(output):
    """Spaces may be sent as moves of the cursor."""
    return " ".join(re.sub(r"\x1b\[[0-9;?]*[A-Za-z]", " ", output.decode(errors="replace")).split())


def press(keyboard, keys, text, limit=PATIENCE_SECONDS):
    # Only changed cells are sent, so Ctrl-L asks for the whole screen.
    began, output = time.monotonic(), b""
    os.write(keyboard, keys + b"\x0c")
    while text not in words_in(output):
        assert time.monotonic() - began < limit, f"it didn't show {text} in {limit} s: {words_in(output)[-2000:]}"
        if select.select([keyboard], [], [], 0.05)[0]:
            output += os.read(keyboard, 65536)
    print(f"  {keys} {text}: {time.monotonic() - began:.2f} s")


def check(options, shots, suggested, f_limit=1, s_limit=10):
    write_log(shots)
    keyboard, terminal = pty.openpty()
    fcntl.ioctl(terminal, termios.TIOCSWINSZ, struct.pack("4H", 24, 80, 0, 0))
    review = time.strftime("%H:%M", time.gmtime(time.time() + 17 * 3600))
    command = [os.environ["PROGRAM"], "night.log", "--review", review, *options]
    program = subprocess.Popen(command, stdin=terminal, stdout=terminal, env={**os.environ, "TZ": "UTC"})
    os.close(terminal)
    try:
        press(keyboard, b"", f"{MACHINES} machines working")
        press(keyboard, b"t", "No changes")
        press(keyboard, b"\x1b[Ff", "1 change", f_limit)
        press(keyboard, b"c", "No changes")
        press(keyboard, b"s", suggested, s_limit)
    finally:
        program.kill()
        program.wait()


even = [(500, 600, 0)] * 200
check([], even, "No safe change")
check(["--share"], even, "Trial: 101 of 200")

for options in [], ["--share"]:
    check(options, [(500, 900 - index * 37 % 600, index % 3) for index in range(200)], "changes to make")
    largest = [(999_999, 600, 0), (999_999, 20, 0), (999_999, 5, 0)]
    check(options, largest, "Trial: 2 of 3", PATIENCE_SECONDS, PATIENCE_SECONDS)
