# gridstep

Advances a grid that's too large to store twice, in place and several steps per pass over the disk. If it's killed, run the same command again and it carries on.

At each step, a cell gives an eighth of its value, rounded down, to each of its four neighbors. Nothing crosses the grid's edge.

## Running it

    stet build -o tmp/gridstep
    cd tmp
    mkdir forecast
    ./gridstep generate --width 4000 --height 3000 > forecast/cells
    ./gridstep init forecast --width 4000 --height 3000
    ./gridstep plan forecast --to 500 --memory 16M --scratch 8M
    ./gridstep run forecast --to 500 --memory 16M --scratch 8M
    ./gridstep status forecast
    ./gridstep show forecast | head -c 40

A grid is a folder. Its file `cells` holds the rows one after another, as little-endian unsigned 32-bit integers. For your own data, move that file in and run `init`, which copies nothing. When `run` exits with 0, the same file is the result. In the middle of a pass it's a mix of two steps, and `status` says so.

- `--to` is the step to reach, counting from `init`, so repeating a command is safe.
- `--memory` covers the cells in memory and their buffers. The program itself took up to 6 MB more on four cores.
- `--scratch` covers the bytes of the folder's other two files, `scratch` and `journal`. K, M and G are powers of 1,024.
- Each pass takes the most steps that fit. If that leaves tiles little wider than the number of steps, much work is done twice, and a lower `--max-steps-per-pass` can be several times faster. `plan` shows the tiles.

The exit code is 2 for a wrong command line, and 1 for a refusal or a disk error.

## How it works

A pass of n steps visits the tiles row by row. For each tile, it:

1. reads the tile and n cells around it, taking those that are already overwritten from saved borders
2. saves the tile's own bottom and right borders, steps it in memory on all cores, saves the new values, and syncs
3. journals the overwrite with its step number
4. overwrites the tile, syncs, and journals that it's done.

A restart repeats 1 or 4, as the journal says. This assumes that the disk honors a sync, and that an interrupted write harms no bytes outside its own range.

A 4 GiB grid (32,768 x 32,768) took 200 steps in one pass of 15 s on four cores, with 245 MiB of memory and 258 MiB of scratch. A two-copy C program took 38 s and 8 GiB, and its output had the same checksum.

## What's proved

- Every old value that a later tile needs is in a border that its owner saves and that tile reads.
- No other block is given any of a border's place in the scratch file until its last reader's visit is over.
- A visit writes to the grid only after the overwrite is journaled, and syncs its writes before each journal entry. The next visit starts only after that, with no tile skipped or repeated. The scratch file is removed only once the journal has every tile at one step.
- A new pass fits the limits, and no tile size would fit more steps, among tiles that are at least as thick as their borders or span the grid. This goes by the planner's formulas for memory and scratch space.
- `show` reads no cells unless the journal has them all at one step.
- A cell's value never overflows, and one row's step follows the rule.

## What's only tested

- That the finished grid equals a plain two-copy calculation in every cell. This covers the stepping in memory, and which bytes are read and written.
- Recovery, after a simulated power cut or disk error at each change of a small run, and after real kills.
- That the files stay within the scratch formula, and that a second command is refused during a run.

Real memory use was only measured by hand. Checksums on the journal and on each scratch block are checked on every read. `cells` has none.
