#!/usr/bin/env python3
"""Checks that probes which are seldom read hardly slow the built program, $PROGRAM."""
import subprocess

from helpers import PROGRAM, cpu_seconds, generate_grid

LIMITS = ["--memory=1M", "--scratch=1M"]


def time_run(width, height, steps, intervals):
    generate_grid("grid", width, height)
    with open("probes", "w") as file:
        for n, interval in enumerate(intervals):
            print(f"p{n} {n % width} {n // width % height} {interval}", file=file)
    subprocess.check_call([PROGRAM, "watch", "grid", "probes"])

    began = cpu_seconds()
    subprocess.check_output([PROGRAM, "run", "grid", f"--to={steps}", *LIMITS])
    seconds = cpu_seconds() - began
    lines = subprocess.check_output([PROGRAM, "readings", "grid"]).count(b"\n")
    assert lines == 1 + sum(1 + steps // interval for interval in intervals)
    return seconds


def check(width, height, steps, intervals):
    """They may take half as long again. The machine's speed varies, so they get a few tries."""
    for _ in range(5):
        without, watched = (time_run(width, height, steps, given) for given in [[], intervals])
        print(f"{width} x {height}: {watched:.2f} s, and {without:.2f} s with no probes")
        if watched <= 1.5 * without:
            return
    raise AssertionError("the probes are too slow")


def main():
    check(32, 32, 2_000_000, 1000 * [1_000_000])

    # They're due together, each in its own time, and beside one that's read often.
    lists = [1000 * [1000], range(20_000, 21_000), [1] + 999 * [100_000], [40] + 999 * [100_000]]
    for width, height, steps in [(32, 32, 500_000), (16, 160, 100_000)]:
        for intervals in lists:
            check(width, height, steps, intervals)


main()
