#!/usr/bin/env python3
"""Has the built program, $PROGRAM, read 1,000 probes in a grid of more than 4 GiB, quickly."""
import os
import random
import subprocess

from helpers import PROGRAM, cpu_seconds

WIDTH, HEIGHT = 40_000, 30_000

# What init saves for that size. Running it would fill in the holes, and take 4.8 GB of disk.
JOURNAL = bytes.fromhex("c2ed6682ff6e98fb19307519409c004c45a1d9")


def make_grid(values):
    os.mkdir("grid")
    with open("grid/journal", "wb") as file:
        file.write(JOURNAL)
    with open("grid/cells", "wb") as file:
        file.truncate(4 * WIDTH * HEIGHT)
        for at, value in values.items():
            file.seek(4 * at)
            file.write(value.to_bytes(4, "little"))


def main():
    rng = random.Random(1)
    last = WIDTH * HEIGHT - 1
    values = {at: rng.getrandbits(32) for at in [last, 0, *rng.sample(range(1, last), 998)]}
    make_grid(values)
    with open("probes", "w") as file:
        for at in values:
            print(f"{at:032} {at % WIDTH} {at // WIDTH} {10 ** 18}", file=file)

    expected = "step,probe,value\n" + "".join(f"0,{at:032},{values[at]}\n" for at in values)
    written = os.stat("grid/cells").st_mtime_ns
    for options in [[], [], ["--clear"]]:
        began = cpu_seconds()
        assert subprocess.check_output([PROGRAM, "watch", "grid", "probes", *options]) == b""
        assert cpu_seconds() - began < 0.5
        assert subprocess.check_output([PROGRAM, "readings", "grid"], text=True) == expected
    assert os.stat("grid/cells").st_mtime_ns == written


main()
