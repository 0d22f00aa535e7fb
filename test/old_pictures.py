#!/usr/bin/env python3
# Fills a folder with drawn names and kinds of entry, and checks exactly which ones each command
# removes.
import itertools
import math
import os
import random
import subprocess
from pathlib import Path

from helpers import banded, threads, write_strip

NUMBERS = [*range(13), 100, 2**63 - 1, 2**63, 2**64 + 1, 10**200]
OTHER_NAMES = [
    "match-01.png", "match-007.png", "match-2 final.png", "match-.png", "match-+9.png", "match--9.png",
    "match- 9.png", "match-1_0.png", "match-9.0.png", "match-9.png.bak", "match-9.png.png", "match-9",
    "match-match-9.png", "Match-19.png", "match-29.PNG", "match-\u0669.png", "match-9.png\n",
    "vertical-tilt.png", os.fsdecode(b"match-9\xff.png"),
]


def make_full_folder(path):
    path.mkdir()
    (path / "match-9.png").touch()


MAKERS = {
    "file": lambda path: path.write_text("old"),
    "link": lambda path: path.symlink_to("../match-9.png"),
    "broken link": lambda path: path.symlink_to("nowhere"),
    "empty folder": Path.mkdir,
    "full folder": make_full_folder,
    "pipe": os.mkfifo,
}


def exit_code(subcommand, images, folder):
    command = [os.environ["PROGRAM"], subcommand, *images, "--dpi", "200", "--out", folder]
    return subprocess.run(command, capture_output=True, timeout=60).returncode


random.seed(1)
bands = [random.uniform(-0.05, 0.05) for _ in range(20)]
write_strip("cloth", threads(banded(6, bands, band_pixels=80)))
Path("blank").write_bytes(b"P5 100 100 255\n" + bytes(10_000))
Path("match-9.png").touch()

COMMANDS = [("compare", "match", "roll"), ("rolls", "roll", "match")]
for (subcommand, own, other), run in itertools.product(COMMANDS, range(60)):
    folder = Path(f"{subcommand}-{run}")
    folder.mkdir()

    # Each pair of copies matches once, and together they make one roll.
    copies = random.randint(1, 5)
    images = ["blank"] + ["cloth"] * copies
    count = math.comb(copies, 2) if subcommand == "compare" else int(copies > 1)

    old_pictures = set()
    for name in OTHER_NAMES:
        (folder / name.replace("match", own).replace("Match", own.title())).touch()
    for number in random.sample(NUMBERS, 12):
        (folder / f"{other}-{number}.png").touch()
        path = folder / f"{own}-{number}.png"
        kind = "file" if number <= count or random.random() < 0.5 else random.choice(list(MAKERS))
        MAKERS[kind](path)
        if kind == "file" and number > count:
            old_pictures.add(path)

    before = set(folder.rglob("*"))
    assert exit_code(subcommand, images + ["missing"], folder) == 2
    assert set(folder.rglob("*")) == before, "a refused run changed the folder"

    assert exit_code(subcommand, images, folder) == 0
    expected = before - old_pictures | {folder / f"{own}-{n + 1}.png" for n in range(count)}
    wrong = set(folder.rglob("*")) ^ expected
    assert not wrong, f"wrongly kept or removed: {sorted(wrong)}"
    assert Path("match-9.png").exists()
    assert all(path.stat().st_size == 0 for path in folder.glob(f"{other}-*"))
