#!/usr/bin/env python3
# Compares two X-rays that are 2 m wide, at 600 dpi and 16 bits. Each has 113 million pixels.
import os
import random
import struct
import subprocess

from helpers import banded, threads

DPI, WIDTH, HEIGHT = 600, 47_244, 2400
SHIFT = round(50 / 2.54 * DPI)

random.seed(1)
bands = [random.uniform(-0.05, 0.05) for _ in range(300)]
roll = threads(banded(17, bands, band_pixels=250)[:WIDTH + SHIFT], mean=30_000, depth=8000)

for name, row in ("a.pgm", roll[:WIDTH]), ("b.pgm", roll[SHIFT:][::-1]):
    with open(name, "wb") as file:
        file.write(b"P5 %d %d 65535\n" % (WIDTH, HEIGHT))
        file.writelines([struct.pack(f">{WIDTH}H", *row)] * HEIGHT)

command = [os.environ["PROGRAM"], "compare", "a.pgm", "b.pgm", "--dpi", str(DPI)]
report = subprocess.run(command, check=True, capture_output=True, encoding="utf-8", timeout=60).stdout
assert "The middle of b.pgm lies 50 cm to the right of the middle of a.pgm." in report, report
assert "vertical, reversed" in report and "Match 2" not in report, report
