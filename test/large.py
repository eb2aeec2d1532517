#!/usr/bin/env python3
"""Runs the built program, $PROGRAM, on a large studio's night and on the largest shot allowed."""
import fcntl
import json
import os
import pty
import select
import struct
import subprocess
import termios
import time

PATIENCE_SECONDS = 90
NOW = time.strftime("%Y-%m-%dT%H:%M:%SZ", time.gmtime())


def write_night(log, shots, frames, layers, finished_frames, machines, spoiled=()):
    names = [f"layer{index}" for index in range(layers)]
    count = 0
    for shot in range(shots):
        common = {"at": NOW, "shot": f"shot{shot}", "version": 1}
        print(json.dumps({"event": "shot", **common, "first": 1, "last": frames, "layers": names}), file=log)
        for frame in range(1, finished_frames + 1):
            for layer in names:
                count += 1
                work = {"frame": frame, "layer": layer, "machine": f"node{count % machines}"}
                result = {"seconds": 600 + count % 97, "bytes": 5_000_000}
                if frame in spoiled:
                    result = {"seconds": 4, "bytes": 2000}
                print(json.dumps({"event": "done", **common, **work, **result}), file=log)


def write_trouble(log, frames, machines):
    """Adds a whole earlier version of the first shot, then tiny retries and many failures."""
    def write(event, version, frame, machine, **result):
        work = {"shot": "shot0", "version": version, "frame": frame, "layer": "layer0"}
        print(json.dumps({"event": event, "at": NOW, **work, "machine": f"node{machine % machines}", **result}), file=log)

    for frame in range(1, frames + 1):
        write("done", 0, frame, frame, seconds=600 + frame % 89, bytes=5_000_000)
    for frame in range(1, frames // 10):
        write("done", 1, frame, frame, seconds=4, bytes=2000)
        for machine in range(3):
            write("failed", 1, frames - frame, machine)


def wait_for(keyboard, text):
    began, output = time.monotonic(), b""
    while text.encode() not in output:
        assert time.monotonic() - began < PATIENCE_SECONDS, f"it didn't show {text}: {output[-2000:]}"
        if select.select([keyboard], [], [], 1)[0]:
            output += os.read(keyboard, 65536)
    print(f"  {text}: {time.monotonic() - began:.2f} s")


def check(shots, frames, layers, finished_frames, machines, spoiled=(), is_troubled=False):
    with open("night.log", "w") as log:
        write_night(log, shots, frames, layers, finished_frames, machines, spoiled)
        if is_troubled:
            write_trouble(log, frames, machines)

    keyboard, terminal = pty.openpty()
    fcntl.ioctl(terminal, termios.TIOCSWINSZ, struct.pack("4H", 40, 120, 0, 0))
    program = subprocess.Popen([os.environ["PROGRAM"], "night.log"], stdin=terminal, stdout=terminal)
    os.close(terminal)
    try:
        wait_for(keyboard, f"{shots * finished_frames:,} of {shots * frames:,} frames")
        if spoiled:
            os.write(keyboard, b"\x0c")
            wait_for(keyboard, "CHECK")
        if is_troubled:
            os.write(keyboard, b"\x0c")
            wait_for(keyboard, "failures")
        for key, text in [(b"\r", "▲"), (b"m", "Judged"), (b"a", "Enter")]:
            # Only changed cells are sent, so Ctrl-L asks for the whole screen.
            os.write(keyboard, key + b"\x0c")
            wait_for(keyboard, text)

        with open("night.log", "a") as log:
            # It isn't a repeat, so the whole forecast is made again.
            write_night(log, 1, frames - 1, layers, 0, machines)
            print("not an entry", file=log)
        wait_for(keyboard, "Skipped")

        os.write(keyboard, b"q")
        try:
            while os.read(keyboard, 65536):
                pass
        except OSError:
            pass  # On Linux, this is how a read says that the program has closed the terminal.
        assert program.wait() == 0
    finally:
        program.kill()


check(shots=200, frames=100, layers=5, finished_frames=80, machines=499)
check(shots=1, frames=100_000, layers=10, finished_frames=90_000, machines=499)
check(shots=1, frames=1_000_000, layers=1, finished_frames=1_000_000, machines=499, spoiled=range(2, 1_000_000))
check(shots=1, frames=1_000_000, layers=1, finished_frames=200_000, machines=499, is_troubled=True)
