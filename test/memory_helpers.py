"""What the two scripts that measure the program's peak memory share."""
import os
import random
import re
import subprocess
import time

from helpers import PROGRAM, init

MIB = 1 << 20

# README.md allows the program itself this much beside its cells.
OWN_MEMORY = 5 * MIB

# The heap keeps some of what a pass frees, which the next one may not be able to use.
KEPT_BETWEEN_PASSES = 5 * MIB


def make_grid(width, height, is_graded=True):
    """Graded values grow from row to row, so a pass in bands goes through every packing."""
    noise = int.from_bytes(random.Random(1).randbytes(4 * width), "little")
    ones = int.from_bytes(b"\1\0\0\0" * width, "little")
    os.mkdir("grid")
    with open("grid/cells", "wb") as file:
        for y in range(height):
            highest = (2 << (y * 32 // height if is_graded else 31)) - 1
            file.write((noise & (ones * highest)).to_bytes(4 * width, "little"))
    init("grid", width, height)


def peak_so_far(pid):
    """The peak that wait4 gives would count this script's own memory too."""
    with open(f"/proc/{pid}/status") as file:
        found = re.search(r"VmHWM:\s*(\d+) kB", file.read())
    return 1024 * int(found[1]) if found else 0


def watch(width, rows):
    """Has 1,000 probes read at every step. A band holds the most if they're all in a few rows."""
    with open("probes", "w") as file:
        for n in range(1000):
            print(f"{n:032} {n * 769 % width} {rows[n % len(rows)]} 1", file=file)
    subprocess.check_call([PROGRAM, "watch", "grid", "probes"])


def wait_for_peak(process, exit_code=0):
    peak = 0
    while process.poll() is None:
        peak = max(peak, peak_so_far(process.pid))
        time.sleep(0.002)
    assert process.returncode == exit_code, process.args
    return peak


def run(options, cores):
    """Returns the lines of the run's passes, and its peak memory."""
    command = [PROGRAM, "run", "grid", "--scratch=1G", *options]
    with open("printed", "w+") as printed:
        settings = {**os.environ, "STET_CORES": str(cores)}
        peak = wait_for_peak(subprocess.Popen(command, env=settings, stdout=printed))
        printed.seek(0)
        return printed.read().splitlines()[:-1], peak


def draw(rng, low, high):
    """Each order of magnitude is as likely as the next."""
    return int(low * (high / low) ** rng.random())
