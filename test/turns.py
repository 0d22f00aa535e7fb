#!/usr/bin/env python3
# Turns large images a quarter turn, and checks that their maps are exactly swapped. This runs the
# real vector code, and the two images of a pair are cut into different tiles.
import array
import math
import os
import random
import subprocess
import sys


# The threads wander, and noise hides them in patches, so that many cells are only just clear.
def cloth(dpi, width, height, white):
    step = 2.54 / dpi
    period = 4 * dpi
    across = [math.cos(math.tau * (14 * x * step + math.sin(x * step / 2))) for x in range(width + height)]
    hiss = [random.uniform(-1, 1) for _ in range(width + period)]
    loudness = [math.sin(x * step / 3) ** 4 for x in range(width)]
    depth = 5 / dpi
    pixels = array.array("B" if white == 255 else "H")
    for y in range(height):
        down = 0.5 + depth * math.cos(math.tau * 11 * y * step)
        row = zip(across[y // 40:], hiss[random.randrange(period):], loudness)
        pixels.extend([int(white * (down + depth * a + 0.4 * n * loud)) for a, n, loud in row])
    return pixels


def turned_pixels(pixels, width):
    result = pixels[:0]
    for x in range(width):
        result.extend(pixels[x::width][::-1])
    return result


def maps(pixels, width, dpi, white, cores):
    stored = pixels[:]
    if sys.byteorder == "little":
        stored.byteswap()
    contents = b"P5 %d %d %d\n" % (width, len(pixels) // width, white) + stored.tobytes()
    with open("image", "wb") as file:
        file.write(contents)
    subprocess.run(
        [os.environ["PROGRAM"], "map", "image", "--dpi", str(dpi), "--out", "maps"],
        env={**os.environ, "STET_CORES": str(cores)},
        stdout=subprocess.DEVNULL,
        check=True,
    )
    return {
        (threads, kind): [line.rstrip("\n").split(",") for line in open(f"maps/{threads}-{kind}.csv")]
        for threads in ("vertical", "horizontal")
        for kind in ("spacing", "tilt")
    }


random.seed(1)
OTHER = {"vertical": "horizontal", "horizontal": "vertical"}
for dpi, width, height, white in [
    (200, 16_011, 230, 255),
    (437, 6_502, 601, 65_535),
    (1200, 8_100, 850, 255),
    (2400, 6_101, 1_200, 65_535),
]:
    pixels = cloth(dpi, width, height, white)
    before = maps(pixels, width, dpi, white, cores=1)
    turned = turned_pixels(pixels, width)
    for cores in 1, 3, 7:
        after = maps(turned, height, dpi, white, cores)
        for (threads, kind), table in before.items():
            assert any(map(any, table)) and not all(map(all, table)), (dpi, threads)
            expected = [list(row) for row in zip(*reversed(table))]
            assert after[OTHER[threads], kind] == expected, (dpi, cores, threads, kind)
