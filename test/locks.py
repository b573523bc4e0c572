#!/usr/bin/env python3
"""Tries the built program, $PROGRAM, on cells that another command or flock holds."""
import os
import shutil
import signal
import subprocess

from helpers import PROGRAM, generate_cells, generate_grid, init, state

WIDTH, HEIGHT = 4000, 3000
SIZE = [f"--width={WIDTH}", f"--height={HEIGHT}"]
REQUEST = ["--to=300", "--memory=16M", "--scratch=8M"]


def command(name, folder):
    arguments = {"init": SIZE, "run": REQUEST, "plan": REQUEST, "watch": ["/dev/null"]}
    return [PROGRAM, name, folder, *arguments.get(name, [])]


def expect_busy(name, folder, holder=()):
    before = state(folder)
    ended = subprocess.run([*holder, *command(name, folder)], capture_output=True, timeout=60)
    assert ended.returncode == 1 and b"grid is busy" in ended.stderr, (name, ended.returncode)
    assert ended.stdout == b"" and state(folder) == before


def expect_done(name, folder, holder=()):
    subprocess.check_call([*holder, *command(name, folder)], stdout=subprocess.DEVNULL, timeout=120)


def start(arguments):
    """Returns once the command has printed something, and so has its locks."""
    process = subprocess.Popen(arguments, stdout=subprocess.PIPE)
    assert process.stdout.read(1)
    return process


def check_flock():
    shared, exclusive = ["flock", "-s", "grid/cells"], ["flock", "-x", "grid/cells"]
    expect_busy("init", "grid", shared)
    expect_done("init", "grid")
    expect_busy("run", "grid", shared)
    expect_busy("watch", "grid", shared)
    expect_done("show", "grid", shared)
    expect_done("readings", "grid", exclusive)
    expect_busy("show", "grid", exclusive)
    expect_done("status", "grid", exclusive)
    expect_done("plan", "grid", exclusive)


def can_flock(kind):
    return subprocess.call(["flock", "-n", kind, "grid/cells", "true"]) == 0


def check_shows():
    """The first waits for its reader, and keeps its lock meanwhile."""
    show = start(command("show", "grid"))
    try:
        assert can_flock("-s") and not can_flock("-x")
        expect_done("show", "grid")
    finally:
        show.kill()
        show.wait()


def check_hard_link():
    os.mkdir("link")
    os.link("grid/cells", "link/cells")
    shutil.copy("grid/journal", "link")

    # It's stopped in its first pass, of far more than it could finish.
    run = start([PROGRAM, "run", "grid", "--to=1000000000", *REQUEST[1:]])
    try:
        run.send_signal(signal.SIGSTOP)
        os.waitpid(run.pid, os.WUNTRACED)
        expect_busy("run", "link")
        expect_busy("show", "link")
        expect_busy("watch", "link")
        expect_done("readings", "grid")
        expect_done("status", "grid")
        assert not can_flock("-s")
    finally:
        run.kill()
        run.wait()


def check_list_from_show():
    """The pipe opens once `watch` is waiting for its list, and only then does `show` start."""
    os.mkfifo("pipe")
    with subprocess.Popen([PROGRAM, "watch", "grid", "pipe"]) as watch, open("pipe", "w") as pipe:
        rows = subprocess.check_output(command("show", "grid"), text=True).splitlines()
        print("peak 3 4 1", file=pipe)
    assert watch.returncode == 0
    readings = subprocess.check_output(command("readings", "grid"), text=True)
    assert readings == f"step,probe,value\n0,peak,{rows[4].split()[3]}\n"


def check_list_after_other_commands():
    """They make the grid and step it while `watch` waits."""
    os.mkdir("new")
    with open("new/cells", "wb") as file:
        file.write((800).to_bytes(8, "little"))
    with subprocess.Popen([PROGRAM, "watch", "new", "pipe"]) as watch, open("pipe", "w") as pipe:
        init("new", 2, 1)
        subprocess.check_output([PROGRAM, "run", "new", "--to=1", *REQUEST[1:]])
        print("east 1 0 1", file=pipe)
    assert watch.returncode == 0
    assert subprocess.check_output(command("readings", "new")) == b"step,probe,value\n1,east,100\n"


def check_list_from_shell():
    """`show` and `watch` start together, so either may get to the grid first."""
    generate_grid("small", 600, 600)
    made = """"$0" show small | awk 'NR == 5 { print "peak 3 4 1" }'"""
    watch = '"$0" watch small --clear'
    for line in 20 * [f"{watch} <({made})", f"{made} | {watch} /dev/stdin"]:
        subprocess.check_call(["bash", "-c", line, PROGRAM])
        assert b"\n0,peak," in subprocess.check_output(command("readings", "small"))


def main():
    generate_cells("grid", WIDTH, HEIGHT)
    check_flock()
    check_shows()
    check_list_from_show()
    check_list_after_other_commands()
    check_list_from_shell()
    check_hard_link()
    assert can_flock("-x"), "a run that was killed has kept its lock"


main()
