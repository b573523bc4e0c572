"""What the scripts here share. They all try the built program, $PROGRAM."""
import os
import resource
import shutil
import subprocess

PROGRAM = os.environ["PROGRAM"]


def init(folder, width, height):
    subprocess.check_call([PROGRAM, "init", folder, f"--width={width}", f"--height={height}"])


def generate_cells(folder, width, height, seed=1):
    """Makes the folder anew, with just its cells."""
    shutil.rmtree(folder, ignore_errors=True)
    os.mkdir(folder)
    options = [f"--width={width}", f"--height={height}", f"--seed={seed}"]
    with open(f"{folder}/cells", "wb") as file:
        subprocess.check_call([PROGRAM, "generate", *options], stdout=file)


def generate_grid(folder, width, height, seed=1):
    generate_cells(folder, width, height, seed)
    init(folder, width, height)


def state(folder):
    """This changes if the folder or any file in it does."""
    stats = {name: os.stat(f"{folder}/{name}") for name in [".", *os.listdir(folder)]}
    return {name: (stat.st_ino, stat.st_mtime_ns, stat.st_blocks) for name, stat in stats.items()}


def cpu_seconds():
    """Unlike the time on the clock, this hardly depends on the scripts that run beside this one."""
    usage = resource.getrusage(resource.RUSAGE_CHILDREN)
    return usage.ru_utime + usage.ru_stime
