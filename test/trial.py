#!/usr/bin/env python3
"""Times the trial's keys in the built program, $PROGRAM, on long queues and on the largest shots."""
import json
import os
import time

from terminal import following_log

MACHINES = 500
PATIENCE_SECONDS = 60

# --review is on the program's local clock.
os.environ["TZ"] = "UTC"


def write_log(shots):
    """Each shot is its number of waiting renders, their seconds and its priority."""
    now = time.strftime("%Y-%m-%dT%H:%M:%SZ", time.gmtime())
    with open("night.log", "w") as log:
        for index in range(max(len(shots), MACHINES)):
            waiting, seconds, priority = shots[index % len(shots)]
            common = {"at": now, "shot": f"shot{index % len(shots)}", "version": 1}
            plan = {"first": 0, "last": waiting, "layers": ["beauty"], "priority": priority}
            done = {"frame": 0, "layer": "beauty", "machine": f"node{index}", "seconds": seconds}
            print(json.dumps({"event": "shot", **common, **plan}), file=log)
            print(json.dumps({"event": "done", **common, **done, "bytes": 40_000_000}), file=log)


def check(options, shots, suggested, f_limit=1, s_limit=10):
    write_log(shots)
    review = time.strftime("%H:%M", time.gmtime(time.time() + 17 * 3600))
    with following_log("--review", review, *options) as terminal:
        terminal.press(b"", f"{MACHINES} machines working", PATIENCE_SECONDS)
        terminal.press(b"t", "No changes", PATIENCE_SECONDS)
        terminal.press(b"\x1b[Ff", "1 change", f_limit)
        terminal.press(b"c", "No changes", PATIENCE_SECONDS)
        terminal.press(b"s", suggested, s_limit)


even = [(500, 600, 0)] * 200
check([], even, "No safe change")
check(["--share"], even, "Trial: 101 of 200")

for options in [], ["--share"]:
    check(options, [(500, 900 - index * 37 % 600, index % 3) for index in range(200)], "changes to make")
    largest = [(999_999, 600, 0), (999_999, 20, 0), (999_999, 5, 0)]
    check(options, largest, "Trial: 2 of 3", PATIENCE_SECONDS, PATIENCE_SECONDS)
