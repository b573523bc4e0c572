#!/usr/bin/env python3
"""Gives the built program, $PROGRAM, sparse grids on a real disk."""
import os
import random
import resource
import shutil
import subprocess
import sys

from helpers import PROGRAM

CELLS = "grid/cells"


def make_sparse(width, height, releases):
    """`releases` has the places of the cells that aren't zero. Returns the command for init."""
    shutil.rmtree("grid", ignore_errors=True)
    os.mkdir("grid")
    with open(CELLS, "wb") as file:
        file.truncate(4 * width * height)
        for place in releases:
            file.seek(4 * place)
            file.write(b"\0\0\0\7")
    return [PROGRAM, "init", "grid", f"--width={width}", f"--height={height}"]


def disk_bytes():
    return 512 * os.stat(CELLS).st_blocks


def has_holes():
    with open(CELLS, "rb") as file:
        first_hole = os.lseek(file.fileno(), 0, os.SEEK_HOLE)
    return min(first_hole, disk_bytes()) < os.path.getsize(CELLS)


def identity():
    return os.stat(CELLS).st_ino, subprocess.check_output(["cksum", CELLS])


def check_filled(width, height, releases):
    init = make_sparse(width, height, releases)
    before = identity()
    assert subprocess.check_output(init, stderr=subprocess.STDOUT) == b""
    assert not has_holes(), f"{disk_bytes():,} bytes of {width} x {height} cells are on the disk"
    assert identity() == before


def check_killed(side):
    """Each kill comes once more of the file has been filled in."""
    init = make_sparse(side, side, range(5, side * side, 100_003))
    before = identity()
    for eighth in range(1, 4):
        process = subprocess.Popen(init)
        while process.poll() is None and disk_bytes() < eighth * os.path.getsize(CELLS) // 8:
            pass
        process.kill()
        process.wait()
        assert identity() == before
        if os.path.exists("grid/journal"):
            break  # It outran the kill.
    else:
        subprocess.check_call(init)
    assert not has_holes() and identity() == before


def main():
    make_sparse(1024, 1024, [])
    if not has_holes():
        with open(os.environ["SKIP_FILE"], "w") as file:
            file.write("this disk has no sparse files")
        sys.exit()

    check_filled(16384, 16384, [16384 * 8192 + 8192])
    check_killed(8192)

    # Most of these end in a short block, and some cells are at the edge of a block or of a MiB.
    rng = random.Random(1)
    for _ in range(40):
        width = rng.randint(1, 1 << rng.randint(1, 20))
        steps = [rng.choice([1, 1 << 7, 1 << 10, 1 << 18]) for _ in range(rng.randrange(30))]
        places = [rng.randrange(0, width, step) - rng.randrange(2) for step in steps]
        check_filled(width, 1, [place % width for place in places])

    # This counts what each child had from this script too.
    peak = 1024 * resource.getrusage(resource.RUSAGE_CHILDREN).ru_maxrss
    assert peak < 32 << 20, f"init took {peak:,} bytes of memory"


main()
