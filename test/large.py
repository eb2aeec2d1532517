#!/usr/bin/env python3
"""Runs the built program, $PROGRAM, on a large studio's night and on the largest shot allowed."""
import json
import time

from terminal import following_log

NOW = time.strftime("%Y-%m-%dT%H:%M:%SZ", time.gmtime())


def write_line(log, event, shot, version, frame, layer, machine, result=""):
    """There are millions of these, and json.dumps would take longer than the program does."""
    work = f'"shot": "{shot}", "version": {version}, "frame": {frame}, "layer": "{layer}"'
    log.write(f'{{"event": "{event}", "at": "{NOW}", {work}, "machine": "node{machine}"{result}}}\n')


def result_of(seconds, size):
    return f', "seconds": {seconds}, "bytes": {size}'


def write_night(log, shots, frames, layers, finished_frames, machines, spoiled=()):
    names = [f"layer{index}" for index in range(layers)]
    count = 0
    for shot in range(shots):
        common = {"at": NOW, "shot": f"shot{shot}", "version": 1}
        print(json.dumps({"event": "shot", **common, "first": 1, "last": frames, "layers": names}), file=log)
        for frame in range(1, finished_frames + 1):
            for layer in names:
                count += 1
                result = result_of(4, 2000) if frame in spoiled else result_of(600 + count % 97, 5_000_000)
                write_line(log, "done", f"shot{shot}", 1, frame, layer, count % machines, result)


def write_trouble(log, frames, machines):
    """Adds a whole earlier version of the first shot, then tiny retries and many failures."""
    def write(event, version, frame, machine, result=""):
        write_line(log, event, "shot0", version, frame, "layer0", machine % machines, result)

    for frame in range(1, frames + 1):
        write("done", 0, frame, frame, result_of(600 + frame % 89, 5_000_000))
    for frame in range(1, frames // 10):
        write("done", 1, frame, frame, result_of(4, 2000))
        for machine in range(3):
            write("failed", 1, frames - frame, machine)


def check(shots, frames, layers, finished_frames, machines, spoiled=(), is_troubled=False):
    with open("night.log", "w") as log:
        write_night(log, shots, frames, layers, finished_frames, machines, spoiled)
        if is_troubled:
            write_trouble(log, frames, machines)

    with following_log(rows=40, columns=120) as terminal:
        terminal.wait_for(f"{shots * finished_frames:,} of {shots * frames:,} frames")
        if spoiled:
            terminal.press(b"", "CHECK")
        if is_troubled:
            terminal.press(b"", "failures")
        for key, text in [(b"\r", "▲"), (b"m", "Judged"), (b"a", "Enter")]:
            terminal.press(key, text)

        with open("night.log", "a") as log:
            # It isn't a repeat, so the whole forecast is made again.
            write_night(log, 1, frames - 1, layers, 0, machines)
            print("not an entry", file=log)
        terminal.wait_for("Skipped")
        assert terminal.quit() == 0


check(shots=200, frames=100, layers=5, finished_frames=80, machines=499)
check(shots=1, frames=100_000, layers=10, finished_frames=90_000, machines=499)
check(shots=1, frames=1_000_000, layers=1, finished_frames=1_000_000, machines=499, spoiled=range(2, 1_000_000))
check(shots=1, frames=1_000_000, layers=1, finished_frames=200_000, machines=499, is_troubled=True)
