#!/usr/bin/env python3
"""Presses r in the built program, $PROGRAM, on a real disk and within its real limits."""
import contextlib
import json
import os
import pathlib
import time

from terminal import following_log

NOW = time.strftime("%Y-%m-%dT%H:%M:%SZ", time.gmtime())


def write_log(frames, layers, empty_frames):
    """The other frames are still waiting."""
    common = {"at": NOW, "shot": "a", "version": 1}
    with open("night.log", "w") as log:
        print(json.dumps({"event": "shot", **common, "first": 1, "last": frames, "layers": layers}), file=log)
        for frame in empty_frames:
            for layer in layers:
                work = {"frame": frame, "layer": layer, "machine": f"node{frame % 499}"}
                print(json.dumps({"event": "done", **common, **work, "seconds": 600, "bytes": 0}), file=log)


@contextlib.contextmanager
def running(*options):
    with following_log(*options) as terminal:
        terminal.press(b"", "q quit")
        yield terminal


def read(path):
    return pathlib.Path(path).read_text()


write_log(9, ["fx"], [2, 3, 7])
files, log = sorted(os.listdir()), read("night.log")
with running("--redo", "./night.log") as terminal:
    terminal.press(b"r", "Can't write ./night.log: it's the log")
    assert read("night.log") == log

with running("--redo", "out/list.txt") as terminal:
    terminal.press(b"r", "Can't write out/list.txt: no such file or folder")
    assert sorted(os.listdir()) == files
    os.mkdir("out")
    terminal.press(b"r", "Wrote 3 renders to out/list.txt")
    assert read("out/list.txt") == "a v1 fx 2-3,7\n"
    assert os.listdir("out") == ["list.txt"] and not os.path.exists("redo.txt")

with running("--redo", "night.log.1") as terminal:
    os.rename("night.log", "night.log.1")
    pathlib.Path("night.log").touch()
    terminal.press(b"r", "Can't write night.log.1: it's the log")
    assert read("night.log.1") == log
os.rename("night.log.1", "night.log")

# The log is missing, and may itself be a link to a file that is.
for is_link, target in [(False, "night.log"), (False, os.path.abspath("night.log")), (True, "night.log"), (True, "real.log")]:
    with running() as terminal:
        os.rename("night.log", "away.log")
        if is_link:
            os.symlink("real.log", "night.log")
        os.symlink(target, "redo.txt")
        terminal.press(b"r", "Can't write redo.txt: it's the log")
        assert not os.path.exists("night.log")
    os.remove("redo.txt")
    os.rename("away.log", "night.log")

# The largest shot, with every render bad, and then with the most ranges.
for frames, written in [(range(1, 1_000_001), "1-1000000"), (range(1, 1_000_001, 2), None)]:
    write_log(1_000_000, ["fx"], frames)
    with running() as terminal:
        terminal.press(b"r", f"Wrote {len(frames):,} renders to redo.txt")
        assert read("redo.txt") == f"a v1 fx {written or ','.join(map(str, frames))}\n"
