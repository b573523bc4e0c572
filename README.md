# gridstep

gridstep runs a simple spreading calculation on a grid that's too large to store twice. At each step, a cell gives an eighth of its value, rounded down, to each of its four neighbors, and nothing crosses the grid's edge.

It overwrites the only copy of the grid, and takes several steps in each *pass* over the disk. A journal records its progress, so if it's killed, you can run the same command again and it carries on.

## Running it

These commands build it, make a grid of random cells, and advance that by 500 steps.

```sh
stet build -o tmp/gridstep
cd tmp
mkdir forecast
./gridstep generate --width 4000 --height 3000 > forecast/cells
./gridstep init forecast --width 4000 --height 3000
./gridstep run forecast --to 500 --memory 16M --scratch 16M
./gridstep show forecast | head -n 2 | cut -d ' ' -f 1-5
```

`run` prints a line for each pass and one at the end. The last command prints the grid's top left corner.

```text
steps 0 to 500: 30 tiles of 686 x 686, 12,820,344 bytes of memory, 16,766,884 of scratch
4000 x 3000 cells at step 500
505 504 505 506 504
504 504 504 505 504
```

A grid is a folder. Its file `cells` holds the rows one after another, as little-endian unsigned 32-bit integers. For your own data, move that file in and run `init`, which copies nothing. When `run` exits with 0, the same file is the result. In the middle of a pass it's a mix of two steps, and `status forecast` says so.

- `--to` is the step to reach, counting from `init`, so repeating a command is safe.
- `--memory` covers the cells in memory and their buffers. On four cores, the program itself takes up to 5 MiB more, or 10 in a run of several passes.
- `--scratch` covers the folder's files `scratch` and `journal`. K, M and G are powers of 1,024.

Each pass takes the most steps that fit those limits, unless `--max-steps-per-pass` asks for fewer. It goes through the grid in *bands* of whole rows if it can, and otherwise in *tiles*. Give `plan` the same options as `run` to see the next pass without taking it. Tiles are several times slower, and so are bands that barely fit the scratch space. A lower `--max-steps-per-pass` helps with both. On four cores, with a fast disk and the grid in the system's cache, 200 steps of a 4 GiB grid from `generate` took 1.8 s in bands and 14 s in tiles. In bands, cells that use all 32 bits took about five times as long as those from `generate`.

The exit code is 2 for a wrong command line, and 1 for a refusal or a disk error. `run` carries on if its lines can't be printed. The other commands exit with 141 if their reader goes away, as after `| head`.

## Reading cells along the way

A *probe* names a cell to read as the grid advances, even at the steps inside a pass. This goes on from the example above.

```sh
printf 'harbor 120 45 1\nairport 3000 2100 2\n' > towns
./gridstep watch forecast towns
./gridstep run forecast --to 502 --memory 16M --scratch 16M > /dev/null
./gridstep readings forecast
```

```text
step,probe,value
500,harbor,505
500,airport,497
501,harbor,501
502,harbor,505
502,airport,497
```

Each line of the list is `NAME X Y EVERY`, with spaces or tabs between. NAME is unique, and has 1 to 32 ASCII letters, digits, `-` or `_`. X and Y count from 0, and EVERY is 1 to 10^18. A list has up to 1,000 probes, and an empty one ends the watching. A line has at most 4,096 bytes, not counting its ending, and `watch` stops at the first bad one.

A probe is read at each step that's a multiple of its EVERY, counting from `init`. `watch` takes the readings at the grid's own step, and runs take the later ones. `readings` prints those of `watch` and of finished passes, by step, then from the earliest list to the latest, and then in their list's order.

`watch` stores both the new list and its readings, or neither. It's refused in the middle of a pass, and if `cells` has the wrong size or can't be read. Earlier readings stay unless you give `--clear`, and a name and cell that already have a reading at that step don't get another.

## Limits and warnings

### Runs and copies

- A grid that fits in one tile takes a whole run as one pass, so a kill loses that work unless you give `--max-steps-per-pass`.
- `cells` has no checksum. If you put back an older copy of it, that goes unnoticed, and it's taken to be at the journal's step.
- A hard link is no copy of a grid. Runs in the two folders can't overlap, but each changes the same cells, and the other's journal is then wrong about them. Nothing detects that.
- Recovery assumes that the disk honors a sync, and that an interrupted write harms no bytes outside its own range.

### Sparse grids

`cells` may be sparse, as `truncate` or NumPy's `memmap` makes it. `init` fills in its holes, so that it takes its full size on the disk and a run needs only `--scratch` more. If the disk has no room or fails, `init` exits with 1 and leaves no journal.

- You can repeat `init` after a kill or a full disk. After any other disk error during `init`, or a power cut, write `cells` anew.
- `run` doesn't look for holes, which `cp`, a backup tool or an older build's `init` may have left. Such a run takes more disk as it goes, and may give a wrong grid after a failed sync. Copy a grid with `cp --sparse=never --reflink=never`.
- A disk that compresses or copies on write, such as ZFS or Btrfs, may need new room for any overwrite, so filling in can't keep a place there.

### Readings

The lists and readings are in the folder's log, `probe-log-1` or `probe-log-2`. The journal refers to it, so copy them together.

- The log doesn't count toward `--scratch`. A reading takes up to 4 bytes if its probe has many in a pass, and about 20 if it has one. Beside a probe that's read far more often, it may take nearly 20 either way. If they fill the disk, make room and repeat the run.
- Probes add little to the time of a large grid, and next to nothing at the steps where they aren't due. But 100 that are read at every step can more than double the time of a grid of up to about 1,000 cells.
- If you edit a cell by hand, `watch` keeps the reading that it already has at that step. Only `--clear` replaces it, and that drops all the earlier readings too.
- If the log is damaged or lost, `readings` says so and exits with 1, perhaps after some right lines. A run that finds damage finishes any pass that's under way, begins no other, and exits with 1. `watch` with `--clear` then starts afresh.
- A run only checks the recent part of a long log, and `readings` can't get past older damage. To check it all before a long run, use `readings forecast > /dev/null`.
- If the disk can't read the log at all, a run stops even in the middle of a pass. Remove the log to give up the readings and let that pass finish.
- If a watched pass is resumed by an older build, whose `watch` took no readings, the readings are lost for good.

### Sharing a grid

`init`, `run` and `watch` lock the folder and `cells` exclusively, and `show` locks them shared, with the kind of lock that `flock` takes. A command that can't have its locks says that the grid is busy, and exits with 1 at once, changing nothing. `status`, `plan` and `readings` take no lock, so they work during a run. Those three and `show` need only permission to read. To keep out a run while you copy a result, use `flock -s forecast/cells cp forecast/cells result`.

- `watch` takes its locks only once its list has ended, so the list can come from `show` on the same grid, through a pipe. Have the filter read to the end, or `show` may still hold the grid then.
- You can rename the folder or change a link to it during a command, which finishes the grid that it began with. If the grid's own files are symbolic links, it may exit with 1 instead, and you can repeat it under the new name.
- A command can also exit with 1, changing nothing, if its folder's name changes just as it starts.
- NFS and SMB are untried. The lock on `cells` keeps out another machine only if the disk passes locks on.

## What's proved

The proofs cover parts of the program, one at a time. **That the whole finished grid and the printed readings are right is only tested,** and nothing proves that a command finishes. The rules about files assume that nobody else changes them during a command. "The plain calculation" is the two-copy one in `src/model.stet`.

- **The arithmetic is right.** Given the right cells in memory, both tiles and bands step them just as the plain calculation does, and no value overflows. Getting the right cells from the files to that code, and back, is only tested.
- **A new pass takes the most steps that fit** your limits, `--to` and `--max-steps-per-pass`, among tiles that span the grid or are at least as thick as their borders. That goes by the planner's formulas, and the memory and disk that a run really takes are only tested.
- **Old values are kept while they're needed.** A pass in tiles saves every border that a later tile needs, and never writes over one that has yet to be read. A pass in bands keeps a saved row's place until the journal has all the rows that need it as done. The scratch file is removed only when the journal has the whole grid at one step.
- **The journal comes before each overwrite,** and the files are synced before it records that as done. This is about the order of the writes, and not their values. In bands, it relies on checks that are made as the pass runs, which stop it if they fail.
- **`show` never prints a grid that the journal has in the middle of a pass.**
- **`init` changes no value,** since it only writes zeros over zeros. It saves a journal only if it found none, and only after it has filled in and synced the cells.
- **`run`, `init` and `watch` lock `cells` before they write it, the journal or the log,** and `show` does before it reads a cell. `watch` takes no lock until it has read its list, and `readings` takes none and changes no file. That a lock lasts, and keeps others out, is only tested.
- **A command keeps to one folder.** It opens the folder at most once, and reaches each of the grid's files through that, by the file's own name. `status` and `plan` go by the path, and only read. Where a symbolic link in the folder leads is only tested.
- **Probes get the right values, and don't disturb the cells.** Given the right cells in memory, each value that a run takes of a cell is the plain calculation's. Each reading that `watch` takes is due, and is what `cells` has. Choosing the cells and steps that a run reads, and storing and printing the readings, are only tested.
- **`watch` changes only the journal and the log,** and never in the middle of a pass. It keeps what the journal says of the cells, and never removes the log that the journal names.

## What's only tested

The tests compare the program with a separate two-copy calculation, on a simulated disk and, by the scripts in `test/`, on a real one. They check that:

- The finished grid is right in every cell, in tiles and in bands. That holds after real kills, and after a simulated power cut or disk error at each change of a small run.
- Each reading that's due is printed once and is right, after those same faults, a full disk or new limits. `watch` is all or nothing, and refuses a bad list.
- Damaged data in the journal, the scratch file or the log is never used. Each has checksums, which are checked on every read.
- A run stays within its limits, `readings` and `watch` take under 5 MiB, and probes that are seldom due hardly slow a run.
- `init` leaves no hole, and a full disk doesn't keep out a later run that fits.
- A second command is kept out, even through a hard link, and a command whose folder is renamed leaves the other grid untouched.

To repeat these checks, run `stet prove --thorough` and then `stet test --thorough --scripts`. Do that after any change of Stet's version too, since staying within `--memory` relies on how its heap was measured to behave. NOTES.md has the rules in more detail.
