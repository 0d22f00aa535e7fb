#!/usr/bin/env python3
# Compares unrelated canvases that are 2 m wide, and slowly loosen. They correlate at nearly every
# offset, so each of those needs a score.
import math
import os
import random
import subprocess
from pathlib import Path

WIDTH, PIXELS_PER_CM = 15_748, 200 / 2.54


def write_strip(seed, bands, drift, bar_cm=0):
    rng, row, threads_passed = random.Random(seed), bytearray(), 0.0
    loose = [1 + rng.uniform(-bands, bands) for _ in range(200)]
    for x in range(WIDTH):
        spacing = loose[int(x / PIXELS_PER_CM)] * (1 + drift(x / WIDTH))
        threads_passed += 12 / PIXELS_PER_CM / spacing
        row.append(round(120 + 25 * math.cos(math.tau * threads_passed)))
    bar, bar_width = rng.randrange(WIDTH // 2), int(bar_cm * PIXELS_PER_CM)
    row[bar:bar + bar_width] = [200] * bar_width
    Path(str(seed)).write_bytes(b"P5 %d 160 255\n" % WIDTH + row * 160)


# Returns the report and the processor time, which a busy machine hardly changes.
def compare(count, **cloth):
    for seed in range(count):
        write_strip(seed, **cloth)
    command = [os.environ["PROGRAM"], "compare", *map(str, range(count)), "--dpi", "200"]
    before = os.times().children_user
    report = subprocess.run(command, check=True, capture_output=True, encoding="utf-8").stdout
    return report, os.times().children_user - before


_, usual_seconds = compare(100, bands=0.005, drift=lambda x: 0)
report, seconds = compare(100, bands=0.005, drift=lambda x: 0.04 * x)
assert report.count("No match for") == 100, report
assert seconds < 15 * usual_seconds, (seconds, usual_seconds)

# It's as quick whatever the shape of the drift, and whichever rule refuses the offsets.
_, usual_seconds = compare(30, bands=0.005, drift=lambda x: 0)
times = {
    "deeper bands": compare(30, bands=0.01, drift=lambda x: 0.04 * x)[1],
    "no bands": compare(30, bands=0, drift=lambda x: 0.04 * x)[1],
    "too even": compare(30, bands=0, drift=lambda x: 0.005 * x)[1],
    "curved": compare(30, bands=0.005, drift=lambda x: 0.04 * x * x)[1],
    "behind a bar": compare(30, bands=0.005, drift=lambda x: 0.04 * x, bar_cm=6)[1],
}
assert max(times.values()) < 15 * usual_seconds, (times, usual_seconds)
