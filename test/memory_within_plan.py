#!/usr/bin/env python3
"""Checks the peak memory of the built program, $PROGRAM, against what its plan says, which is
never more than --memory. The same holds with probes, and `readings` and `watch` keep to a fixed
amount."""
import contextlib
import random
import re
import shutil
import subprocess

from helpers import PROGRAM
from memory_helpers import (
    KEPT_BETWEEN_PASSES, MIB, OWN_MEMORY, draw, make_grid, peak_so_far, run, wait_for_peak, watch)


def check_readings(count):
    lines = subprocess.Popen(["wc", "-l"], stdin=subprocess.PIPE, stdout=subprocess.PIPE)
    peak = wait_for_peak(subprocess.Popen([PROGRAM, "readings", "grid"], stdout=lines.stdin))
    assert int(lines.communicate()[0]) == 1 + count
    print(f"{count:,} readings: the peak was {peak:,}")
    assert peak <= OWN_MEMORY


def check(method, width, height, steps, memory, passes=1, cores=4, short_by=0, watched_rows=()):
    """The last pass takes `short_by` fewer steps than the others."""
    make_grid(width, height)
    if watched_rows:
        watch(width, watched_rows)
    to_step = steps * passes - short_by
    options = [f"--to={to_step}", f"--max-steps-per-pass={steps}", f"--memory={memory}"]
    lines, peak = run(options, cores)
    if watched_rows:
        check_readings(1000 * (to_step + 1))
    shutil.rmtree("grid")
    assert len(lines) == passes and all(method in line for line in lines), lines[0]

    planned = max(int(re.search(r"(\d+) bytes of", line.replace(",", ""))[1]) for line in lines)
    allowed = planned + OWN_MEMORY + (KEPT_BETWEEN_PASSES if passes > 1 else 0)
    print(f"{lines[-1]}: the peak was {peak:,}")
    assert planned <= memory and peak <= allowed, f"{peak:,} is more than {allowed:,}"


def check_drawn_tiles(rng):
    """The steps are too many for bands, and the tiles take all of the memory."""
    height = draw(rng, 1, 64)
    width, steps = 16_000_000 // height, height // 2 + 1
    check("tile", width, height, steps, draw(rng, 32, 160) * MIB, passes=rng.randint(1, 3))


def check_drawn_bands(rng, eighth):
    """The stages hold most of the grid, and a second pass may follow with other lists. The heap's
    sizes repeat as a width doubles, so it's drawn from one eighth of a doubling."""
    width, steps = int(60_000 * 2 ** ((eighth + rng.random()) / 8)), rng.randint(160, 220)
    passes = 1 + eighth % 2
    short_by = (passes - 1) * rng.randrange(steps)
    check("bands", width, 2 * steps, steps, 1024 * MIB, passes=passes, short_by=short_by)


def check_wrong_list():
    """An empty field's cells are one long line."""
    with open("zeros", "wb") as file:
        file.truncate(4096 * MIB)
    process = subprocess.Popen([PROGRAM, "watch", "grid", "zeros"], stderr=subprocess.PIPE)
    assert wait_for_peak(process, 1) <= OWN_MEMORY and b"line 1:" in process.stderr.read()


def check_streamed_list(start, repeated, bad_line):
    """`repeated` comes again and again, up to 256 MiB. A bad list is dropped long before that."""
    command = [PROGRAM, "watch", "grid", "/dev/stdin"]
    process = subprocess.Popen(command, stdin=subprocess.PIPE, stderr=subprocess.PIPE, bufsize=0)
    piece, peak, sent = repeated * (MIB // len(repeated)), 0, 0
    with contextlib.suppress(BrokenPipeError), process.stdin:
        process.stdin.write(start)
        while sent < 256 * MIB:
            peak = max(peak, peak_so_far(process.pid))
            sent += process.stdin.write(piece)

    assert max(peak, wait_for_peak(process, 1 if bad_line else 0)) <= OWN_MEMORY
    assert not bad_line or (sent < MIB and f"line {bad_line}:".encode() in process.stderr.read())


def check_lists():
    make_grid(64, 64)
    check_wrong_list()
    longest = b"".join(f"{n:032} 0 0 1".ljust(4096).encode() + b"\r\n" for n in range(1000))
    for start, lines in [(b"", 0), (longest, 1000)]:
        for repeated in [b"\0", b" ", b"\r", b"a ", b"text\n", b"outside 64 0 1\n"]:
            check_streamed_list(start, repeated, lines + 1)
        check_streamed_list(start, b" " * 4096 + b"\n", None)
    shutil.rmtree("grid")


def main():
    check_lists()

    check("bands", 16384, 2048, 100, 24 * MIB)
    check("bands", 16384, 2048, 100, 24 * MIB, cores=1)
    check("bands", 16384, 2048, 400, 256 * MIB)
    check("bands", 65536, 1024, 64, 96 * MIB)
    check("bands", 16384, 512, 24, 16 * MIB, passes=30)
    check("bands", 85642, 400, 187, 512 * MIB)
    check("bands", 58665, 658, 322, 512 * MIB, passes=2, short_by=207)
    check("tiles", 2560, 2560, 642, 16 * MIB)
    check("tiles", 500, 32768, 20, 16 * MIB, passes=5)
    check("tiles", 4_000_000, 1, 3, 32 * MIB)
    check("tile", 8_000_000, 2, 1, 214 * MIB, passes=3)

    check("1 tile", 64, 64, 20_000, MIB, watched_rows=range(64))
    check("tiles", 2560, 2560, 642, 16 * MIB, watched_rows=range(0, 2560, 3))
    check("tiles", 500, 32768, 20, 16 * MIB, passes=5, watched_rows=range(0, 7000, 7))
    check("bands", 512, 512, 128, 16 * MIB, watched_rows=[300])
    check("bands", 16384, 2048, 400, 256 * MIB, watched_rows=range(0, 2048, 2))
    check("bands", 16384, 512, 24, 16 * MIB, passes=30, watched_rows=[300])
    check("bands", 512, 64, 16, 2 * MIB, passes=300, watched_rows=[3])

    rng = random.Random(1)
    for _ in range(10):
        check_drawn_tiles(rng)
    for eighth in range(8):
        check_drawn_bands(rng, eighth)


main()
