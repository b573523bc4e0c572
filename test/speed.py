#!/usr/bin/env python3
"""Checks that probes which are seldom read hardly slow the built program, $PROGRAM."""
import os
import resource
import shutil
import subprocess

PROGRAM = os.environ["PROGRAM"]


def cpu_seconds():
    """Unlike the time on the clock, this hardly depends on the scripts that run beside this one."""
    usage = resource.getrusage(resource.RUSAGE_CHILDREN)
    return usage.ru_utime + usage.ru_stime


def time_run(width, height, steps, intervals):
    size = [f"--width={width}", f"--height={height}"]
    os.mkdir("grid")
    with open("grid/cells", "wb") as file:
        subprocess.check_call([PROGRAM, "generate", *size], stdout=file)
    subprocess.check_call([PROGRAM, "init", "grid", *size])
    with open("probes", "w") as file:
        for n, interval in enumerate(intervals):
            print(f"p{n} {n % width} {n // width % height} {interval}", file=file)
    subprocess.check_call([PROGRAM, "watch", "grid", "probes"])

    began = cpu_seconds()
    subprocess.check_output([PROGRAM, "run", "grid", f"--to={steps}", "--memory=1M", "--scratch=1M"])
    seconds = cpu_seconds() - began
    lines = subprocess.check_output([PROGRAM, "readings", "grid"]).count(b"\n")
    assert lines == 1 + sum(1 + steps // interval for interval in intervals)
    shutil.rmtree("grid")
    return seconds


def check(width, height, steps, intervals):
    """They may take half as long again. A busy machine only adds time, so the best of each counts."""
    without, watched = [], []
    while len(watched) < 5 and (not watched or min(watched) > 1.5 * min(without)):
        without.append(time_run(width, height, steps, []))
        watched.append(time_run(width, height, steps, intervals))
    print(f"{width} x {height}: {min(watched):.2f} s, and {min(without):.2f} s with no probes")
    assert min(watched) <= 1.5 * min(without)


def main():
    check(32, 32, 2_000_000, 1000 * [1_000_000])


main()
