#!/usr/bin/env python3
"""Checks the peak memory of the built program, $PROGRAM, in runs that take just all of --memory."""
import os
import random
import re
import shutil
import subprocess

from helpers import PROGRAM
from memory_helpers import KEPT_BETWEEN_PASSES, MIB, OWN_MEMORY, draw, make_grid, run, watch


def check_allowance(width, height, steps, to_step, memory, allowance, watched):
    """The passes may be of any kinds, and the cells use all 32 bits. Any probes are in the first
    columns and rows that `watched` gives."""
    make_grid(width, height, is_graded=False)
    if watched:
        watch(watched[0], range(watched[1]))
    lines, peak = run([f"--to={to_step}", f"--max-steps-per-pass={steps}", f"--memory={memory}"], 4)
    shutil.rmtree("grid")
    print(f"{lines[0]}, and {len(lines) - 1} more: the peak was {peak:,}")
    assert peak <= memory + allowance, f"{peak:,} is more than {memory + allowance:,}"


def plan(to_step, memory):
    """Returns the steps and the memory of the first pass."""
    command = [PROGRAM, "plan", "grid", f"--to={to_step}", f"--memory={memory}", "--scratch=1G"]
    line = subprocess.check_output(command, env={**os.environ, "STET_CORES": "4"}, text=True)
    return map(int, re.search(r"to (\d+):.* (\d+) bytes of", line.replace(",", "")).groups())


def check_drawn_change(rng):
    """One or two passes, in tiles or bands, are followed by a shorter one that takes just all of
    the memory. A few draws won't find the worst shape, so they have to leave 3 MiB to spare."""
    width, height = draw(rng, 1000, 8000), draw(rng, 500, 2000)
    most = min(width // 4, height // 2, 300)
    make_grid(width, height)
    last_steps, memory = plan(rng.randint(most // 3, most), draw(rng, 5, 32) * MIB)
    steps, _ = plan(rng.randint(last_steps + 1, 3 * last_steps), memory)
    shutil.rmtree("grid")

    to_step = rng.randint(1, 2) * steps + last_steps
    allowance = OWN_MEMORY + KEPT_BETWEEN_PASSES - 3 * MIB
    watched = rng.choice([None, (width, height)])
    check_allowance(width, height, steps, to_step, memory, allowance, watched)


def main():
    # Bands that take all of the memory follow tiles that did.
    for watched in 2 * [None, (5641, 1920)]:
        allowance = OWN_MEMORY + KEPT_BETWEEN_PASSES
        check_allowance(5641, 1920, 553, 1363, 28400 * 1024, allowance, watched)

    # The heap rounds these windows up the most, and one tile has all of the probes.
    for width, height, steps in [(2600, 2000, 455), (9000, 512, 257)]:
        check_allowance(width, height, steps, steps, 8230 * 1024, OWN_MEMORY, (250, 250))

    rng = random.Random(1)
    for _ in range(16):
        check_drawn_change(rng)


main()
