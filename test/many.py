#!/usr/bin/env python3
# Sorts 201 images into two rolls, with 10,000 matches between them that are all set aside. Only the
# last image clashes, so each of those could take a long search. Then it confirms them.
import math
import os
import random
import subprocess
from pathlib import Path


def write_strip(name, bands):
    row, threads_passed = bytearray(), 0.0
    for x in range(79 * len(bands)):
        threads_passed += 1 / (6 * (1 + bands[x // 79]))
        row.append(int(100 + 30 * math.cos(math.tau * threads_passed)))
    Path(name).write_bytes(b"P5 %d 140 255\n" % len(row) + row * 140)


# Returns the report and the processor time, which a busy machine hardly changes.
def run(subcommand, confirmed=()):
    command = [os.environ["PROGRAM"], subcommand, *["a"] * 100, *["b"] * 100, "last"]
    command += ["--dpi", "200", "--min-overlap", "5"]
    command += [f"--confirm={number}" for number in confirmed]
    before = os.times().children_user
    report = subprocess.run(command, check=True, capture_output=True, encoding="utf-8").stdout
    return report, os.times().children_user - before


random.seed(2)
left, edge, right, other = ([random.uniform(-0.05, 0.05) for _ in range(cm)] for cm in (10, 15, 20, 20))
write_strip("a", left + edge)
write_strip("b", edge + right)
write_strip("last", left + edge + other)

_, compare_seconds = run("compare")
report, rolls_seconds = run("rolls")
assert "Roll 1: 101 images" in report and "Roll 2: 100 images" in report
assert report.count("is set aside: b would clash with last.") == 10_000
assert rolls_seconds < 3 * compare_seconds, (rolls_seconds, compare_seconds)

# With one or all of those confirmed, a and b are on one roll, and the last image gives way.
for confirmed in [[20_000], range(20_000, 10_000, -1)]:
    report, rolls_seconds = run("rolls", confirmed)
    assert "Roll 1: 200 images across 44 cm, from 19900 matches." in report
    assert ("All its joins are confirmed." in report) == (len(confirmed) > 1)
    assert report.count("is set aside") == report.count("(a and last,") == 100
    assert rolls_seconds < 3 * compare_seconds, (rolls_seconds, compare_seconds)
