#!/usr/bin/env python3
# Sorts 201 images into two rolls, with 10,000 matches between them that are all set aside. Only the
# last image clashes, so each of those could take a long search. Then it confirms them.
import random

from helpers import banded, threads, timed, write_strip


def run(subcommand, confirmed=()):
    images = ["a"] * 100 + ["b"] * 100 + ["last"]
    confirms = [f"--confirm={number}" for number in confirmed]
    return timed(subcommand, *images, "--dpi", "200", "--min-overlap", "5", *confirms)


random.seed(2)
left, edge, right, other = ([random.uniform(-0.05, 0.05) for _ in range(cm)] for cm in (10, 15, 20, 20))
for name, bands in ("a", left + edge), ("b", edge + right), ("last", left + edge + other):
    write_strip(name, threads(banded(6, bands, band_pixels=79)))

_, compare_seconds = run("compare")
report, rolls_seconds = run("rolls")
assert "Roll 1: 101 images" in report and "Roll 2: 100 images" in report
assert report.count("is set aside: b would clash with last.") == 10_000
assert rolls_seconds < 3 * compare_seconds, (rolls_seconds, compare_seconds)

# With one or all of those confirmed, a and b are on one roll, and the last image gives way.
for confirmed in [[20_000], range(20_000, 10_000, -1)]:
    report, rolls_seconds = run("rolls", confirmed)
    assert "Roll 1: 200 images across 44 cm, from 19900 matches." in report
    assert ("All its joins are confirmed." in report) == (len(confirmed) > 1)
    assert report.count("is set aside") == report.count("(a and last,") == 100
    assert rolls_seconds < 3 * compare_seconds, (rolls_seconds, compare_seconds)
