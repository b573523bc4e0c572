# gridstep

Advances a grid that's too large to store twice, in place and several steps per pass over the disk. If it's killed, run the same command again and it carries on.

At each step, a cell gives an eighth of its value, rounded down, to each of its four neighbors. Nothing crosses the grid's edge.

## Running it

    stet build -o tmp/gridstep
    cd tmp
    mkdir forecast
    ./gridstep generate --width 4000 --height 3000 > forecast/cells
    ./gridstep init forecast --width 4000 --height 3000
    ./gridstep plan forecast --to 500 --memory 16M --scratch 8M
    ./gridstep run forecast --to 500 --memory 16M --scratch 8M
    ./gridstep status forecast
    ./gridstep show forecast | head -c 40

A grid is a folder. Its file `cells` holds the rows one after another, as little-endian unsigned 32-bit integers. For your own data, move that file in and run `init`, which copies nothing. When `run` exits with 0, the same file is the result. In the middle of a pass it's a mix of two steps, and `status` says so.

- `--to` is the step to reach, counting from `init`, so repeating a command is safe.
- `--memory` covers the cells in memory and their buffers. The program itself took up to 6 MB more on four cores.
- `--scratch` covers the bytes of the folder's other two files, `scratch` and `journal`. K, M and G are powers of 1,024.
- Each pass takes the most steps that fit. `plan` shows whether it goes in bands or in tiles, and the most memory that it may need. Tiles are several times slower, and so are bands if the border leaves only a few rows of scratch space. A lower `--max-steps-per-pass` helps with both.

The exit code is 2 for a wrong command line, and 1 for a refusal or a disk error.

## How it works

The planner finds the most steps, n, for which some tile and its borders fit the limits. The pass then takes those steps in bands if they fit too, and otherwise in tiles.

**Bands** are tiles as wide as the grid, and up to 64 rows tall. Four things go on at once:

1. Old rows are saved in a ring in the scratch file, ahead of the overwriting. They're the border of the bands below them, and what a restart begins from.
2. Both files are synced, and the journal then records the step number, the rows that are done and the rows that may be overwritten.
3. Each core takes a band through all n steps. Each step's last two rows are handed on to the next band, so no row is computed twice.
4. A band is overwritten once the journal allows it. A saved row is dropped once the journal has every row within n of it as done.

In memory and in the ring, cells are packed 2 to 16 in a 64-bit word, as many as the range of their values allows, and they're stepped without being unpacked. The packing widens when a value needs it. The limits always allow for the widest.

**Tiles** are visited row by row. For each tile, the pass:

1. reads the tile and n cells around it, taking those that are already overwritten from saved borders
2. saves the tile's own bottom and right borders, steps it in memory on all cores, saves the new values, and syncs
3. journals the overwrite with its step number
4. overwrites the tile, syncs, and journals that it's done.

A restart repeats 1 or 4, as the journal says. Both methods assume that the disk honors a sync, and that an interrupted write harms no bytes outside its own range.

## Speed

These are for cells from `generate`, on four cores with AVX-512, with the grid in the system's cache and a disk that wrote 6 GB/s. The last load is mostly the disk's time. When the disk slowed to 0.5 GB/s, the first took 7 to 13 s.

| Grid | Steps | `--memory`, `--scratch` | Time | Peak memory | In tiles alone |
|-|-|-|-|-|-|
| 32,768 x 32,768 (4 GiB) | 200 | 256M, 256M | 1.8 s | 39 MiB | 14 s, 240 MiB |
| 16,384 x 16,384 (1 GiB) | 400 | 256M, 16M | 1.0 s | 26 MiB | 46 s, under 15 MiB |
| 16,384 x 16,384 | 24, ten times | 128M, 128M | 2.9 s | 8 MiB | 16 s, 123 MiB |

Cells that use all 32 bits can't be packed as tightly. With those, the second load took 5 s and 57 MiB.

## What's proved

For every pass:

- A new pass fits the limits, and no tile size would fit more steps, among tiles that are at least as thick as their borders or span the grid. This goes by the planner's formulas for memory and scratch space.
- The scratch file is removed only once the journal has the whole grid at one step.
- `show` reads no cells unless the journal has them all at one step.
- A cell's value never overflows.

In bands:

- The arithmetic on a packed word gives each of its fields just what the rule gives it, in every packing.
- The syncing thread passes on a journal entry only after it has synced both files. The journal's thread tells the others of an entry only after it's saved. The grid is journaled as finished only once every thread has ended without a failure.

In tiles:

- Every old value that a later tile needs is in a border that its owner saves and that tile reads.
- No other block is given any of a border's place in the scratch file until its last reader's visit is over.
- A visit writes to the grid only after the overwrite is journaled, and syncs its writes before each journal entry. The next visit starts only after that, with no tile skipped or repeated.
- One row's step follows the rule.

## What's only tested

- That the finished grid equals a plain two-copy calculation in every cell. This covers the packing, the stepping in memory, and which bytes are read and written.
- In bands, that a journal entry is true, that no row is overwritten before the journal allows it, and that the ring keeps each row until its readers are durably done. The threads are tried in many orders.
- Recovery in both methods, after a simulated power cut or disk error at each change of a small run, and after real kills.
- That the files stay within the scratch formula, and that a second command is refused during a run.

Real memory use was only measured by hand. Checksums on the journal and on each scratch block are checked on every read. `cells` has none.
