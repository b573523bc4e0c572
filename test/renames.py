#!/usr/bin/env python3
"""Gives a grid's name to another grid while the built program, $PROGRAM, is working on it."""
import filecmp
import os
import shutil
import signal
import subprocess

from helpers import PROGRAM, generate_grid, state

# One tile, several tiles and bands.
LIMITS = [
    ["--to=1600", "--memory=1G", "--scratch=1G"],
    ["--to=500", "--memory=16M", "--scratch=8M"],
    ["--to=500", "--memory=64M", "--scratch=16M"],
]


def output(*arguments):
    return subprocess.check_output([PROGRAM, *arguments], text=True)


def swap_names(is_link):
    """Has `current` lead to the grid that was `day2`. Returns the two grids' names."""
    if is_link:
        os.symlink("day2", "link")
        os.rename("link", "current")
        return "day1", "day2"
    os.rename("current", "day1")
    os.rename("day2", "current")
    return "day1", "current"


def name_first_grid(is_link):
    (os.symlink if is_link else os.rename)("day1", "current")


def check_run(is_link, limits, is_watched):
    for name, seed in [("day1", 1), ("day2", 2), ("undisturbed", 1)]:
        generate_grid(name, 4000, 3000, seed)
        if is_watched:
            output("watch", name, "probes")
    output("run", "undisturbed", *limits)
    before = state("day2")

    name_first_grid(is_link)
    with subprocess.Popen([PROGRAM, "run", "current", *limits], stdout=subprocess.PIPE) as run:
        assert run.stdout.readline()
        run.send_signal(signal.SIGSTOP)
        os.waitpid(run.pid, os.WUNTRACED)
        first, second = swap_names(is_link)
        run.send_signal(signal.SIGCONT)
        run.communicate()

    assert run.returncode == 0 and state(second) == before
    assert filecmp.cmp(f"{first}/cells", "undisturbed/cells", shallow=False)
    for command in ["status", "readings"]:
        assert output(command, first) == output(command, "undisturbed")
    (os.remove if is_link else shutil.rmtree)("current")


def check_watch(is_link):
    generate_grid("day1", 3, 2, 1)
    generate_grid("day2", 5, 5, 2)
    output("run", "day2", "--to=4", "--memory=1M", "--scratch=1M")
    before = state("day2")

    name_first_grid(is_link)
    with subprocess.Popen([PROGRAM, "watch", "current", "pipe"]) as watch:
        with open("pipe", "w") as pipe:
            first, second = swap_names(is_link)
            print("corner 0 0 1", file=pipe)

    assert watch.returncode == 0 and state(second) == before
    corner = output("show", first).split()[0]
    assert output("readings", first) == f"step,probe,value\n0,corner,{corner}\n"
    (os.remove if is_link else shutil.rmtree)("current")


def main():
    os.mkfifo("pipe")
    with open("probes", "w") as file:
        file.write("first 0 0 1\nlast 3999 2999 7\n")
    for is_link in [True, False]:
        check_watch(is_link)
        for number, limits in enumerate(LIMITS):
            check_run(is_link, limits, is_watched=(number + is_link) % 2 == 0)


main()
