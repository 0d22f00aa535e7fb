#!/usr/bin/env python3
# Reads back the tables and pictures that the program saves.
import math
import os
import random
import statistics
import struct
import subprocess
import zlib

WIDTH, HEIGHT = 1901, 1700


def run(*arguments):
    subprocess.run([os.environ["PROGRAM"], *arguments], check=True, stdout=subprocess.DEVNULL)


def map_image(name, rows):
    with open(f"{name}.pgm", "wb") as file:
        file.write(b"P5\n%d %d\n255\n" % (len(rows[0]), len(rows)) + b"".join(map(bytes, rows)))
    run("map", f"{name}.pgm", "--dpi", "254", "--out", name)


def table(path):
    return [line.rstrip("\n").split(",") for line in open(path)]


def turned(rows):
    return [list(row) for row in zip(*reversed(rows))]


def picture(path):
    rest, chunks = open(path, "rb").read(), {}
    assert rest.startswith(b"\x89PNG\r\n\x1a\n")
    rest = rest[8:]
    while rest:
        end = 8 + int.from_bytes(rest[:4], "big")
        assert zlib.crc32(rest[4:end]) == int.from_bytes(rest[end:end + 4], "big")
        chunks[rest[4:8]] = chunks.get(rest[4:8], b"") + rest[8:end]
        rest = rest[end + 4:]
    width, height = struct.unpack(">II", chunks[b"IHDR"][:8])
    data = zlib.decompress(chunks[b"IDAT"])
    assert len(data) == (width + 1) * height
    colors = list(zip(*[iter(chunks[b"PLTE"])] * 3))
    return [[colors[i] for i in data[at + 1:at + 1 + width]] for at in range(0, len(data), width + 1)]


# Vertical threads are 0.8 mm apart, and 0.9 mm in the last quarter. Horizontal ones are 0.6 mm
# apart. Paint hides the top left corner.
random.seed(1)
across = [40 * math.cos(math.tau * x / (8 if x < 1440 else 9)) for x in range(WIDTH)]
image = []
for y in range(HEIGHT):
    down = 100 + 30 * math.cos(math.tau * y / 6)
    noise = random.randbytes(WIDTH)
    image.append([int(a + down + n / 8) for a, n in zip(across, noise)])
    if y < 400:
        image[y][:400] = [200 + n // 8 for n in noise[:400]]

map_image("before", image)
map_image("after", turned(image))

vertical, horizontal = table("before/vertical-spacing.csv"), table("before/horizontal-spacing.csv")
assert vertical[0][0] == horizontal[0][0] == ""
assert abs(int(vertical[-1][0]) - 800) <= 2 and abs(int(vertical[0][-1]) - 900) <= 2
assert abs(int(horizontal[-1][-1]) - 600) <= 2

for kind in "spacing", "tilt":
    assert table(f"after/vertical-{kind}.csv") == turned(table(f"before/horizontal-{kind}.csv"))
    assert table(f"after/horizontal-{kind}.csv") == turned(table(f"before/vertical-{kind}.csv"))

# This picture is large enough to need two of zlib's blocks.
pixels = picture("before/vertical-spacing.png")
assert (len(pixels), len(pixels[0])) == (4 * len(vertical), 4 * len(vertical[0]))
assert pixels[0][0] == (70, 70, 70) and pixels[-1][-1] == (178, 24, 43)

# In a match's picture, the bands run on from the harbor's last row into the portrait's first. The
# portrait starts 10 cm in, which is 160 pixels.
run("samples", "--out", ".")
run("compare", "harbor.pgm", "portrait.pgm", "tulips.pgm", "--dpi", "300", "--out", "matches")
assert os.listdir("matches") == ["match-1.png"]
pixels = picture("matches/match-1.png")
gap = [y for y, row in enumerate(pixels) if set(row) == {(255, 255, 255)}]
above, below = ([red - blue for red, _, blue in pixels[y][170:450]] for y in (gap[0] - 1, gap[-1] + 1))
assert statistics.correlation(above, below) > 0.9

# A roll of those two has the same picture.
run("rolls", "harbor.pgm", "portrait.pgm", "tulips.pgm", "--dpi", "300", "--out", "rolls")
assert os.listdir("rolls") == ["roll-1.png"] and picture("rolls/roll-1.png") == pixels

# The maps are in the rows' order, so a second harbor comes above the portrait.
harbor, space, portrait = pixels[:gap[0]], pixels[gap[0]:gap[-1] + 1], pixels[gap[-1] + 1:]
run("rolls", "harbor.pgm", "portrait.pgm", "harbor.pgm", "--dpi", "300", "--out", "rolls")
assert picture("rolls/roll-1.png") == harbor + space + harbor + space + portrait

# If the portrait is named first, it's the harbor that's reversed, so it's all given a half turn.
run("rolls", "portrait.pgm", "harbor.pgm", "--dpi", "300", "--out", "rolls")
assert picture("rolls/roll-1.png") == turned(turned(pixels))
