#!/usr/bin/env python3
# Compares unrelated canvases that are 2 m wide, and slowly loosen. They correlate at nearly every
# offset, so each of those needs a score.
import random

from helpers import threads, timed, write_strip

WIDTH, PIXELS_PER_CM = 15_748, 200 / 2.54


def drifting_row(seed, bands, drift, bar_cm=0):
    rng = random.Random(seed)
    loose = [1 + rng.uniform(-bands, bands) for _ in range(200)]
    spacings = (
        PIXELS_PER_CM / 12 * loose[int(x / PIXELS_PER_CM)] * (1 + drift(x / WIDTH)) for x in range(WIDTH)
    )
    row = threads(spacings, mean=120, depth=25)
    bar, bar_width = rng.randrange(WIDTH // 2), int(bar_cm * PIXELS_PER_CM)
    row[bar:bar + bar_width] = [200] * bar_width
    return row


def compare(count, **cloth):
    for seed in range(count):
        write_strip(str(seed), drifting_row(seed, **cloth), height=160)
    return timed("compare", *map(str, range(count)), "--dpi", "200")


_, usual_seconds = compare(100, bands=0.005, drift=lambda x: 0)
report, seconds = compare(100, bands=0.005, drift=lambda x: 0.04 * x)
assert report.count("No match for") == 100, report
assert seconds < 15 * usual_seconds, (seconds, usual_seconds)

# It's as quick whatever the shape of the drift, and whichever rule refuses the offsets.
_, usual_seconds = compare(30, bands=0.005, drift=lambda x: 0)
times = {
    "deeper bands": compare(30, bands=0.01, drift=lambda x: 0.04 * x)[1],
    "no bands": compare(30, bands=0, drift=lambda x: 0.04 * x)[1],
    "too even": compare(30, bands=0, drift=lambda x: 0.005 * x)[1],
    "curved": compare(30, bands=0.005, drift=lambda x: 0.04 * x * x)[1],
    "behind a bar": compare(30, bands=0.005, drift=lambda x: 0.04 * x, bar_cm=6)[1],
}
assert max(times.values()) < 15 * usual_seconds, (times, usual_seconds)
