# gridstep

Advances a grid that's too large to store twice, in place and several steps per pass over the disk. If it's killed, run the same command again and it carries on.

At each step, a cell gives an eighth of its value, rounded down, to each of its four neighbors. Nothing crosses the grid's edge.

## Running it

    stet build -o tmp/gridstep
    cd tmp
    mkdir forecast
    ./gridstep generate --width 4000 --height 3000 > forecast/cells
    ./gridstep init forecast --width 4000 --height 3000
    ./gridstep plan forecast --to 500 --memory 16M --scratch 8M
    ./gridstep run forecast --to 500 --memory 16M --scratch 8M
    ./gridstep status forecast
    ./gridstep show forecast | head -c 40

A grid is a folder. Its file `cells` holds the rows one after another, as little-endian unsigned 32-bit integers. For your own data, move that file in and run `init`, which copies nothing. When `run` exits with 0, the same file is the result. In the middle of a pass it's a mix of two steps, and `status` says so.

- `--to` is the step to reach, counting from `init`, so repeating a command is safe.
- `--memory` covers the cells in memory and their buffers. On four cores, the program itself takes up to 5 MiB more, or 10 in a run of several passes, with or without probes.
- `--scratch` covers the bytes of the folder's files `scratch` and `journal`. K, M and G are powers of 1,024.
- Each pass takes the most steps that fit. `plan` shows whether it goes in bands or in tiles, and the most memory that it may need. Tiles are several times slower, and so are bands if the border leaves only a few rows of scratch space. A lower `--max-steps-per-pass` helps with both.

The exit code is 2 for a wrong command line, and 1 for a refusal or a disk error. `run` carries on if its lines can't be printed. The other commands exit with 141 if their reader goes away, as after `| head`.

### Sparse grids

`cells` may be sparse, as `truncate` or NumPy's `memmap` makes it. `init` reads it once, in a few MiB of memory, and fills in its holes by writing zeros over zeros. It then takes its full size on the disk, so a run needs only `--scratch` more. If the disk has no room or fails, `init` exits with 1 and leaves no journal. After a kill or a full disk, the values are as they were, and you can repeat it. The limits are:

- After any other disk error during `init`, or a power cut, write `cells` anew.
- `run` doesn't look for holes. So it doesn't see those that are made after `init`, as by `cp` or a backup tool, or those in a grid from a build whose `init` didn't fill them in. Such a run takes more disk as it goes, and may give a wrong grid after a failed sync. Copy a grid with `cp --sparse=never --reflink=never`.
- A disk that compresses or copies on write, such as ZFS or Btrfs, may need new room for any overwrite, so filling in can't keep a place there.

### Probes

A probe names a cell to read, from the step where it's given, and even at the steps inside a pass.

    printf 'harbor 120 45 1\nairport 3000 2100 10\n' > towns
    ./gridstep watch forecast towns
    ./gridstep run forecast --to 600 --memory 16M --scratch 8M
    ./gridstep readings forecast > towns.csv

- Each line is `NAME X Y EVERY`, with spaces or tabs between. NAME is 1 to 32 ASCII letters, digits, `-` or `_`, and unique. X and Y count from 0, and EVERY is 1 to 10^18. A list has up to 1,000 probes, and an empty one ends the watching.
- A line has at most 4,096 bytes, not counting its ending, even if it's blank. `watch` stops at the first bad line, so a wrong file of any size is refused at once, in under 5 MiB.
- A probe is read at each step that's a multiple of its EVERY, counting from `init`, so every probe is read at step 0. `watch` takes the readings at the grid's own step, and runs take the later ones. Probes change neither the grid nor the passes.
- `watch` stores both the new list and its readings, or neither. It's refused in the middle of a pass, and if `cells` has the wrong size or can't be read. Earlier readings stay, unless you give `--clear`.
- If a probe's name and cell already have a reading at that step, `watch` doesn't add another. So you can repeat it, or add a probe to your list, and get no line twice. Careful: that holds even if you've edited the cell by hand since. Only `--clear` replaces its reading at that step, and that drops all the earlier readings too.
- `readings` prints `step,probe,value` and then the readings of `watch` and of finished passes. They go by step, then from the earliest list to the latest, and then in their list's order. It takes under 5 MiB.
- The lists and readings are in the folder's `probe-log-1` or `probe-log-2`, which the journal refers to, so copy them together. The log doesn't count toward `--scratch`. A reading takes up to 4 bytes if its probe has many in a pass, and about 20 if it has one. Beside a probe that's read far more often, it may take nearly 20 either way. If they fill the disk, make room and repeat the run.

If the log is damaged or lost, `readings` says so and exits with 1, perhaps after some right lines. A run that finds damage finishes any pass that's under way, begins no other, and exits with 1. `watch` with `--clear` then starts afresh.

- A run only checks the recent part of a long log, and `readings` can't get past older damage. To check it all before a long run, use `readings forecast > /dev/null`.
- If the disk can't read the log at all, a run stops even in the middle of a pass. Remove the log to give up the readings and let that pass finish.

### Sharing a grid

`init`, `run` and `watch` lock the folder and `cells` exclusively, and `show` locks them shared, with the kind of lock that `flock` takes. A command that can't have its locks exits with 1 at once, says that the grid is busy, and changes nothing. Several `show` commands can run together, and need only permission to read. `status`, `plan` and `readings` take no lock and need only permission to read, so they work during a run. To keep out a run while you copy a result:

    flock -s forecast/cells cp forecast/cells result

- `watch` takes its locks only once its list has ended, so the list can come from `show` on the same grid, by a pipe to `/dev/stdin` or by `<(...)`. Have the filter read to the end, or `show` may still hold the grid then.
- A command keeps to the grid that its folder's name led to as it started. You can rename the folder or change a link to it meanwhile, and the command finishes that grid. Only if the grid's own files are symbolic links may it exit with 1 instead. Then repeat it under the new name.
- NFS and SMB are untried. The lock on `cells` keeps out another machine only if the disk passes locks on.
- A hard link is no copy of a grid. Runs in the two folders can't overlap, but each changes the same cells, and the other's journal is then wrong about them. Nothing detects that.

## How it works

The planner finds the most steps, n, for which some tile and its borders fit the limits. The pass then takes those steps in bands if they fit too, and otherwise in tiles.

**Bands** are tiles as wide as the grid, and up to 64 rows tall. Four things go on at once:

1. Old rows are saved in a ring in the scratch file, ahead of the overwriting. They're the border of the bands below them, and what a restart begins from.
2. Both files are synced, and the journal then records the step number, the rows that are done and the rows that may be overwritten.
3. Each core takes a band through all n steps. Each step's last two rows are handed on to the next band, so no row is computed twice.
4. A band is overwritten once the journal allows it. A saved row is dropped once the journal has every row within n of it as done.

In memory and in the ring, cells are packed 2 to 16 in a 64-bit word, as many as the range of their values allows, and they're stepped without being unpacked. The packing widens when a value needs it. The limits always allow for the widest.

**Tiles** are visited row by row. For each tile, the pass:

1. reads the tile and n cells around it, taking those that are already overwritten from saved borders
2. saves the tile's own bottom and right borders, steps it in memory on all cores, saves the new values, and syncs
3. journals the overwrite with its step number
4. overwrites the tile, syncs, and journals that it's done.

A restart repeats 1 or 4, as the journal says. Both methods assume that the disk honors a sync, and that an interrupted write harms no bytes outside its own range.

Between passes that need different buffers, the run has the heap give the old ones back to the system. That relies on how the heap was measured to behave, so run `test/memory_at_limit.py` after any change of Stet's version.

**Probes** are first read from `cells` by `watch`, which logs the list and those values as one record. A run reads them from the rows in memory as each step is taken, and follows a probe only for the few steps around one where it's due. Its readings are added to the log in whatever order that gives, and synced before the journal has their tile as being overwritten or their row as done. Each journal entry marks how much of the log counts, and a restart cuts off the rest. `readings` gathers a batch of steps at a time, and looks up each reading that's due.

## Speed

These are for cells from `generate`, on four cores with AVX-512, with the grid in the system's cache and a disk that wrote 6 GB/s. The last load is mostly the disk's time. When the disk slowed to 0.5 GB/s, the first took 7 to 13 s.

| Grid | Steps | `--memory`, `--scratch` | Time | Peak memory | In tiles alone |
|-|-|-|-|-|-|
| 32,768 x 32,768 (4 GiB) | 200 | 256M, 256M | 1.8 s | 39 MiB | 14 s, 240 MiB |
| 16,384 x 16,384 (1 GiB) | 400 | 256M, 16M | 1.0 s | 26 MiB | 46 s, under 15 MiB |
| 16,384 x 16,384 | 24, ten times | 128M, 128M | 2.9 s | 8 MiB | 16 s, 123 MiB |

Cells that use all 32 bits can't be packed as tightly. With those, the second load took 5 s and 57 MiB.

These are with 100 probes in random cells, read at every step. Each time is the best of at least two, on four cores.

| Grid | Steps | Passes | No probes | 100 probes |
|-|-|-|-|-|
| 16,384 x 16,384 | 1,600 | 4, in bands | 3.4 s | 3.6 s |
| 512 x 512 | 100,000 | 782, in bands | 3.3 s | 3.6 s |
| 4,000 x 3,000 | 700 | 3, the first in 108 tiles | 4.6 s | 4.3 s |
| 400 x 2,000 | 1,000 | 13, the first in 125 tiles | 2.6 s | 2.8 s |
| 1,000 x 1,000 | 20,000 | 1, in one tile | 2.0 s | 2.0 s |
| 64 x 64 | 2,000,000 | 1, in one tile | 2.8 s | 3.2 s |
| 20 x 20 | 6,000,000 | 1, in one tile | 2.4 s | 3.6 s |
| 12 x 10 | 10,000,000 | 1, in one tile | 2.2 s | 4.2 s |
| 100 x 1 | 20,000,000 | 1, in one tile | 1.9 s | 8.5 s |

A reading at every step costs 2 to 5 ns, so 100 probes can more than double the time of a grid of up to about 1,000 cells. A probe costs next to nothing at the steps where it isn't due: 1,000 at EVERY 1,000,000 add nothing that can be measured to a 32 x 32 grid's run. A reading that's seldom taken costs about 15 ns if the probes are due together, and up to about 1 µs if each is due in its own time. `readings` prints tens of millions of lines a second, or fewer after a very long pass in several tiles.

`watch` took 0.01 s for 1,000 probes in random cells of the 4 GiB grid, and 0.05 s with none of it in the system's cache. With 570 MB of earlier readings, it took 0.09 s.

## What's proved

The proofs cover the parts below, one at a time. That the whole finished grid and the printed readings are right, even after a kill, is only tested. Nothing proves that a command finishes. "The plain calculation" is the two-copy one in `src/model.stet`.

The rules about files go by their names within the folder, and assume that nobody else replaces one during a command.

For keeping to one grid:

- A command opens its folder at most once, and reads and changes the grid's files only through that handle. That leaves out `status` and `plan`, which read only the journal, and the list that `watch` is given. Finding where a link inside the folder leads is only tested.

For the locks:

- `run`, `init` and `watch` write no cell, journal or probe log until they've locked `cells` exclusively, and `show` reads no cell until it has locked it shared. Each looks at the journal after it has the lock. That the lock is kept to the end, and keeps others out, is only tested.
- `watch` takes no lock until it has read its list.

For `init`, if nothing else changes `cells` meanwhile:

- All that it writes in `cells` is zeros, over bytes that were zeros.
- It saves a journal only if it found none. Before that, it writes over every aligned 512 bytes of zeros, and over a shorter end of zeros, and then syncs the cells. That this leaves no hole on the disk is only tested.
- It removes no file but a journal that it has just failed to save.

For every pass:

- A new pass takes the most steps that fit the limits, up to `--to` and `--max-steps-per-pass`. That's among tiles that are at least as thick as their borders or span the grid.
- A pass fits the limits by the planner's formulas. The memory and scratch space that it really takes are only tested.
- The scratch file is removed or made anew only once the journal has the whole grid at one step, and after any threads that write the journal have ended. A run removes no other file.
- Only `run` writes the scratch file, only `run` and `init` write the cells, and only those and `watch` write the journal.
- `show` reads no cells unless the journal has them all at one step.
- A cell's value never overflows.

In bands, each part that handles cells in memory is proved on its own. Passing the right rows from one part to the next is only tested.

- Rows that are read from the grid are packed with every cell intact, between their mirror images. Copying them into a band, widening them and unpacking them change no cell.
- Given its bands in order, a stage gives the plain calculation's rows, in every packing and at all four edges. That covers the vector code that runs.

In bands, the threads share a ledger of what they've written, which decides what they may write next:

- A saved row keeps its place in the ring until the journal has every row within n of it as done. A new record shares no byte of the file with one that's kept, and is written whole, and only in the place that the ledger gave it.
- A row is overwritten only once a saved journal entry has it as in the ring, and never once it's done.
- A journal entry is right about which rows have been written, until a later entry is saved. Its done rows have all been overwritten, the rows below its saved ones are untouched, and the old rows that it needs were written to the ring where it says. This says nothing of the values that were written.
- The threads tell the ledger just what they wrote, after they wrote it. Both files are synced between drawing up an entry and journaling it.
- The grid is journaled as finished only once every thread has ended without a failure, and the syncing thread only ends that way with every row done.

In tiles:

- A window is a tile and the n cells around it. Given one with the old values, stepping it in memory gives the plain calculation's tile, on any number of cores. Filling the window from the files and writing its values back are only tested.
- Every old value that a later tile needs is in a border that its owner saves, before it steps, and that the later tile loads.
- A visit writes to no cell of the grid outside its tile, and to no byte of an earlier tile's border that has yet to be read. A block is written and read only in its own place in the scratch file, which is clear of every other border that's still needed.
- A visit writes to the grid only after the overwrite is journaled, and syncs its writes before each journal entry. The next visit starts only after that, with no tile skipped or repeated.

For probes, the values are proved as they're taken. The rest is only tested: reading your list, choosing the cells and steps that a run reads, storing and printing each reading that's due exactly once, and keeping the earlier ones.

- In tiles, given a window with the old values, each value that's taken is the plain calculation's for that cell and step.
- In bands, given its bands in order, a stage takes the plain calculation's values of each cell that it's asked to follow.
- Probes don't change the cells that a window or a stage works out.
- A run asks for its readings to be synced before it journals a tile's overwrite or a band's progress.
- Each reading that `watch` takes is due at the grid's step, and is what `cells` has for that probe's cell, if nothing else changes `cells` meanwhile.
- `watch` changes no file but the journal and the probe logs, and keeps what the journal says of the cells.
- `watch` changes nothing in the middle of a pass, or until it has accepted the list, checked the size of `cells` and read the cell of every probe that's due.
- `watch` syncs the log before it saves the journal, and never removes the log that the journal names.
- `readings` changes no file and takes no lock.
- No file but a probe log is ever cut short. That a cut drops only what a stopped command left unfinished is only tested.

## What's checked as it runs

- That `readings` has found each reading that's due from a run, before it prints a later one.
- Checksums on the journal, on each scratch block and on each record of the probe log, on every read. `cells` has none.
- In bands, that pieces are saved and rows are overwritten in order with no gaps, and that an entry is still true when a thread reports it synced or saved. The ledger's proofs rely on these checks, and the run stops if one fails.

## What's only tested

- That the whole finished grid equals a plain two-copy calculation in every cell. Beyond the proved parts, this covers the order in which bands go through the stages, that a row is read before it's overwritten, that scratch data reads back as it was saved, and where a restart begins. The threads are tried in many orders.
- Recovery in both methods, after a simulated power cut or disk error at each change of a small run, and after real kills.
- That `init` leaves no hole, on a simulated disk and a real one (`test/holes.py`), that its memory doesn't grow with the grid, that it can be repeated after a kill or a full disk, that a failed one leaves no journal, and that a refused one fills in nothing. That a run then needs no more disk than `--scratch`, and recovers from a disk error.
- That each reading that's due is printed once and equals the plain calculation's, in both methods, after a power cut or disk error at each change of a small run, a full disk, new limits and real kills, and beside a run. That `watch` is all or nothing, and can be repeated with no reading given twice, and which lists it accepts.
- That an earlier build's lists keep their readings and gain none, and that `watch` is quick on a grid of more than 4 GiB (`test/watch.py`).
- That probes which are seldom due add at most half to a small grid's time (`test/speed.py`).
- That a damaged or lost probe log is reported, and lets the pass that's under way finish.
- That a full disk doesn't keep out a later run that fits, and that a run outlives the reader of its output.
- That the smallest ring lets a pass end, and that the files stay within the scratch formula.
- That `run` and `watch` finish their own grid and leave the other untouched, if folders are swapped at any change of a small run, or a link is changed during a real one (`test/renames.py`).
- That a second command is refused during a run, from the same folder or through a hard link, that `flock` keeps commands out, and that a list can be made from `show` (`test/locks.py`).
- That the built program's peak memory is within its plan and the allowance above, in both methods, through every packing, over many passes, as tiles give way to bands, with 1,000 probes and for drawn shapes and limits. That no list, however long or wrong, makes `watch` take more than 5 MiB (`test/memory_within_plan.py` and `test/memory_at_limit.py`).
- That a 256 MiB grid comes out the same in one tile, in many, and in bands (`test/large.sh`).
