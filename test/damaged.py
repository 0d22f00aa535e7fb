#!/usr/bin/env python3
# Whatever is wrong with an image, it's refused without being read much past where it should end.
import os
import random
import subprocess

MEGABYTE = 1 << 20
FIELDS = [b"P5", b"300", b"200", b"255"]
JUNK = [b"", b"0", b"x", b"P6", b"#", b"70000", b"9" * 30]


def start(path, **options):
    command = [os.environ["PROGRAM"], "map", path, "--dpi", "300"]
    return subprocess.Popen(command, stderr=subprocess.PIPE, bufsize=0, **options)


def reason(program):
    message = program.stderr.read()
    assert program.wait() == 2, (program.returncode, message)
    return message.split(b": ")[-1]


# The file is larger than the memory, but takes little room on the disk.
def reason_for_file(header, filler):
    with open("huge", "wb") as file:
        file.write(header + filler * 2 * MEGABYTE)
        file.truncate(500 << 30)
    try:
        return reason(start("huge"))
    finally:
        os.remove("huge")


def reason_for_pipe(header, filler):
    program = start("/dev/stdin", stdin=subprocess.PIPE)
    with program.stdin as pipe:
        try:
            pipe.write(header)
            for _ in range(64):
                pipe.write(filler * MEGABYTE)
        except BrokenPipeError:
            return reason(program)
    raise AssertionError(f"all of a damaged pipe was read: {header} and then {filler}")


# A header is whole, cut short or has a bad field. What follows may look like more of it.
random.seed(1)
for _ in range(80):
    fields = FIELDS[:random.choice([0, 1, 2, 3, 4, 4, 4])]
    if fields and random.random() < 0.4:
        fields[random.randrange(len(fields))] = random.choice(JUNK)
    header = b"".join(field + random.choice([b" ", b"\n", b" #\n"]) for field in fields)
    filler = random.choice([b"\0", b" ", b"\n", b"#", b"#\n", b"0", b"7"])
    assert reason_for_pipe(header, filler) == reason_for_file(header, filler), (header, filler)
