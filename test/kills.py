#!/usr/bin/env python3
"""Kills the built program, $PROGRAM, again and again as it steps a grid that's far larger than its
limits, and compares every cell of the result with a plain calculation. It does that in tiles, and
in bands with a roomy ring and a tight one. Each is tried again with probes, whose readings are
compared too."""
import os
import random
import re
import shutil
import subprocess
import time

from helpers import PROGRAM, init

WIDTH, HEIGHT, STEPS = 2003, 1501, 70
HEADING = "step,probe,value\n"

# Each is X, Y and EVERY.
PROBES = [(0, 0, 1), (WIDTH - 1, HEIGHT - 1, 1)]
PROBES += [(n * 769 % WIDTH, n * 577 % HEIGHT, 1 + n % 3) for n in range(998)]


def plain_result(cells):
    """Holds the grid as one large integer with 32 bits a cell, and makes a new one at each step.
    Returns the last, and the lines that `readings` should print by each step."""
    def mask(row, rows):
        return int.from_bytes(row * rows, "little")

    def lines(step, stored):
        values = memoryview(stored).cast("I")
        return "".join(
            f"{step},p{n},{values[y * WIDTH + x]}\n"
            for n, (x, y, every) in enumerate(PROBES) if step % every == 0)

    low_29_bits, no_bits = b"\xff\xff\xff\x1f", bytes(4)
    everywhere = mask(low_29_bits * WIDTH, HEIGHT)
    has_east = mask(low_29_bits * (WIDTH - 1) + no_bits, HEIGHT)
    has_south = mask(low_29_bits * WIDTH, HEIGHT - 1)
    grid = int.from_bytes(cells, "little")
    printed = [HEADING + lines(0, cells)]
    for step in range(1, STEPS + 1):
        shares = (grid >> 3) & everywhere
        for has_neighbor, distance in [(has_east, 32), (has_south, 32 * WIDTH)]:
            gain = ((shares >> distance) & has_neighbor) - (shares & has_neighbor)
            grid += gain - (gain << distance)
        stepped = grid.to_bytes(len(cells), "little")
        printed.append(printed[-1] + lines(step, stepped))
    return stepped, printed


def status():
    return subprocess.check_output([PROGRAM, "status", "grid"], text=True)


def readings():
    return subprocess.check_output([PROGRAM, "readings", "grid"], text=True)


def check(start, expected, method, memory, scratch):
    for is_watched in (False, True):
        check_once(start, *expected, method, memory, scratch, is_watched)


def check_once(start, expected, printed, method, memory, scratch, is_watched):
    limits = [f"--memory={memory}", f"--scratch={scratch}", "--max-steps-per-pass=40"]
    request = ["grid", f"--to={STEPS}", *limits]
    run = [PROGRAM, "run", *request]
    os.mkdir("grid")
    with open("grid/cells", "wb") as file:
        file.write(start)
    init("grid", WIDTH, HEIGHT)
    logs = ["probe-log-1"] if is_watched else []
    if is_watched:
        probes = "".join(f"p{n} {x} {y} {every}\n" for n, (x, y, every) in enumerate(PROBES))
        subprocess.run([PROGRAM, "watch", "grid", "/dev/stdin"], input=probes.encode(), check=True)
    assert method in subprocess.check_output([PROGRAM, "plan", *request], text=True)

    uneven_stops = 0
    for kill in range(50):
        before = status()
        process = subprocess.Popen(run, stdout=subprocess.DEVNULL)
        while process.poll() is None and status() == before:
            pass
        time.sleep(kill % 10 / 5000)
        process.kill()
        assert process.wait() in (0, -9)

        uneven_stops += "between steps" in status()
        names = [name for name in os.listdir("grid") if name not in ["cells", *logs]]
        assert sum(os.path.getsize(f"grid/{name}") for name in names) <= scratch, names
        if is_watched:
            finished = int(re.search(r"steps? (\d+)", status())[1])
            assert readings() == printed[finished], f"the readings differ at step {finished}"

    assert uneven_stops > 0, "no kill came in the middle of a pass"
    subprocess.check_call(run)
    assert status() == f"{WIDTH} x {HEIGHT} cells at step {STEPS}\n"
    assert sorted(os.listdir("grid")) == ["cells", "journal", *logs]
    assert readings() == (printed[STEPS] if is_watched else HEADING), "the readings differ"
    with open("grid/cells", "rb") as file:
        assert file.read() == expected, "the cells differ from the plain calculation's"
    shutil.rmtree("grid")
    print(f"in {method}, {uneven_stops} kills left an uneven grid")


def main():
    noise = random.Random(1).randbytes(4 * WIDTH * HEIGHT)
    expected = plain_result(noise)
    check(noise, expected, "tiles", 512 << 10, 1 << 20)
    check(noise, expected, "bands", 4 << 20, 400 << 10)

    # The top quarter's values have one byte, the next quarter's two, and so on.
    growing = bytearray(noise)
    for byte in range(1, 4):
        count = byte * WIDTH * HEIGHT // 4
        growing[byte:4 * count:4] = bytes(count)
    check(growing, plain_result(growing), "bands", 4 << 20, 2 << 20)


main()
