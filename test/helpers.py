# What the scripts share. It has no #! line, so it isn't run as a test.
import math
import os
import subprocess
from pathlib import Path


# Returns the grays across some threads, given their spacing at each pixel, in pixels.
def threads(spacings, mean=100, depth=30):
    row, passed = [], 0.0
    for spacing in spacings:
        passed += 1 / spacing
        row.append(round(mean + depth * math.cos(math.tau * passed)))
    return row


# Returns the spacing at each pixel. Each band is looser than the usual spacing by its own share.
def banded(usual, bands, band_pixels):
    return [usual * (1 + band) for band in bands for _ in range(band_pixels)]


# Saves an 8-bit image whose rows are all the same.
def write_strip(name, row, height=140):
    Path(name).write_bytes(b"P5 %d %d 255\n" % (len(row), height) + bytes(row) * height)


# Returns the program's report and its processor time, which a busy machine hardly changes.
def timed(*arguments):
    before = os.times().children_user
    command = [os.environ["PROGRAM"], *arguments]
    report = subprocess.run(command, check=True, capture_output=True, encoding="utf-8").stdout
    return report, os.times().children_user - before
