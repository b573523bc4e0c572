# Notes

## Open questions
None.

## Rules that must always hold
1. My finished grid equals a plain two-copy calculation in every cell.
2. After a kill, a power cut or a disk error, running the command again gives me that same grid.
3. A saved border is dropped only after every tile or band that reads it has durably advanced.
4. A run's cells and files stay within the memory and scratch space that I gave it. The program itself may take 5 MiB beyond `--memory`, or 10 in a run of several passes.
5. Each pass takes the most steps that fit those limits in tiles, unless I ask for fewer.
6. I'm never shown a half-stepped grid as a result, and damaged scratch data never gets into my grid.
7. `init` never changes a cell's value, even if it's killed or the disk fills.
8. Once `init` has accepted a sparse grid, a run needs no disk beyond `--scratch`, and recovers from a disk error as any other does.
9. While a run is stepping my cells, no other command steps or shows them, from any folder.

## Other rules
- The owner has settled the rule of eighths in README.md, since SPEC.md gives no formula. Cells are unsigned 32-bit integers, and their total never changes.
- By default, a pass takes the most steps that fit in tiles that are never thinner than their borders are deep, unless a tile spans the grid or its edge cuts one short. Bands take those same steps, even where thin ones would fit more, and even where fewer would be faster. `--max-steps-per-pass` asks for fewer.
- A side has 1 to 268,435,456 cells and the last step is 10^18, so that offsets and step numbers fit in 64 bits.
- A pass goes in bands if they fit the limits, the grid has at least 512 columns, and the steps are at most a quarter of its width and half of its height. The memory that it plans for depends on the number of cores, and includes up to a quarter more for the heap's rounding.
- A pass that has journaled an overwrite keeps its steps, and its tiles or bands. A run whose limits are too small for it is refused, and told what it needs. Later passes follow the new limits and cap.
- A run to a step before the grid's, or before the end of an unfinished pass, is refused.
- All of a pass's scratch space is written before its first overwrite, and removed after its last. With several rows and columns of tiles, that's a little more than the borders fill. In bands, it's the border and up to 32 MiB more.
- If that space doesn't fit the disk, the run removes what it wrote and fails, with the grid even. A scratch file that a stopped run left beside an even grid is removed by the next, even on a full disk.
- A build from before bands reports the journal of an unfinished pass in bands as damaged. It reads any other journal.
- If a needed scratch block or the journal is damaged or lost, the run stops, and there's no repair.
- `init` refuses a folder that has a `journal` or a `scratch`, and a `cells` of the wrong size. It then fills in nothing.
- `init` can't tell a hole from zeros that were written, so it writes zeros over every aligned 512 bytes of zeros, and over a shorter end that's all zeros. It writes over nothing else. What it has filled in stays so if it fails.
- A journal of `init`'s can outlast it in two ways: a kill just after it's saved, or a failed save on a disk that then refuses to remove it too. The cells are filled in and synced by then, and another `init` says that there's a journal.
- A command that can't have a lock says that the grid is busy, whatever its journal says. If `cells` can't be opened, what's wrong with the journal is reported first. A missing `cells` is never created.
- `cells` and `scratch` can't be symbolic links that lead out of the folder.
