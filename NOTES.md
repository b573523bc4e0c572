# Notes

## Rules that must always hold
1. My finished grid equals a plain two-copy calculation in every cell. After a kill, a power cut or a disk error, running the command again gives me that same grid.
2. A saved border is dropped only after every tile or band that reads it has durably advanced.
3. A run's cells and files stay within the memory and scratch space that I gave it. The program itself may take 5 MiB beyond `--memory`, or 10 in a run of several passes, however many readings it takes. Probes and readings don't count as scratch space.
4. Each pass takes the most steps that fit those limits in tiles, unless I ask for fewer.
5. I'm never shown a half-stepped grid as a result, and damaged scratch data never gets into my grid.
6. `init` never changes a cell's value, even if it's killed or the disk fills. Once it has accepted a sparse grid, a run needs no disk beyond `--scratch`, and recovers from a disk error as any other does.
7. While a run is stepping my cells, no other command steps or shows them, from any folder.
8. A command never changes or mixes in a second grid, whatever happens to the folder's name meanwhile.
9. I get each reading that's due exactly once, after any kills, power cuts, disk errors or changes of limits. Whether a run or `watch` takes it, it's that cell's value at that step, as the plain calculation and `show` give it.
10. Probes and `watch` never change my grid, or the steps that a pass takes. Damage to probes or readings never costs me the grid.
11. `watch` never keeps out the command that's making its list, and no list makes it take more than a few MiB.

## Other rules

### Passes
- The total of a grid's cells never changes.
- A side has 1 to 268,435,456 cells and the last step is 10^18, so that offsets and step numbers fit in 64 bits.
- The tiles that decide a pass's steps are never thinner than their borders are deep, unless a tile spans the grid or its edge cuts one short. Bands take those same steps, even where thin ones would fit more, and even where fewer would be faster.
- A pass goes in bands if they fit the limits, the grid has at least 512 columns, and the steps are at most a quarter of its width and half of its height. A band is up to 64 rows tall. The memory that it plans for depends on the number of cores, and includes up to a quarter more for the heap's rounding.
- A pass that has journaled an overwrite keeps its steps, and its tiles or bands. A run whose limits are too small for it is refused, and told what it needs. Later passes follow the new limits and cap.
- A run to a step before the grid's, or before the end of an unfinished pass, is refused.
- All of a pass's scratch space is written before its first overwrite, and removed after its last. With several rows and columns of tiles, that's a little more than the borders fill. In bands, it's the border and up to 32 MiB more.
- If that space doesn't fit the disk, the run removes what it wrote and fails, with the grid even. A scratch file that a stopped run left beside an even grid is removed by the next, even on a full disk.
- If a needed scratch block or the journal is damaged or lost, the run stops, and there's no repair.

### `init`
- It refuses a folder that has a `journal`, a `scratch` or a probe log, and a `cells` of the wrong size. It then fills in nothing.
- It reads `cells` once, in a few MiB of memory. It can't tell a hole from zeros that were written, so it writes zeros over every aligned 512 bytes of zeros, and over a shorter end that's all zeros. What it has filled in stays so if it fails.
- Its journal can outlast it in two ways: a kill just after it's saved, or a failed save on a disk that then refuses to remove it too. The cells are filled in and synced by then, and another `init` says that there's a journal.

### Opening a grid
- A command that can't have a lock says that the grid is busy, whatever its journal says. If `cells` can't be opened, what's wrong with the journal is reported first. A missing `cells` is never created.
- `cells`, `scratch` and the probe log can't be symbolic links that lead out of the folder.
- Every command that takes a folder needs permission to read the folder itself, except `status` and `plan`.

### Lists of probes
- A list's numbers are plain digits, with no sign. Its lines are counted from 1, blank ones too, and may begin or end with spaces or tabs. A byte-order mark at its start is dropped, and isn't counted in the first line's 4,096 bytes. That limit holds for a blank line too. A repeated name is bad where it's repeated, and a long list at its 1,001st probe.
- `watch` refuses a bad list before it takes a lock or reports anything about the grid. A good list is read to its end first, even if the folder has no journal yet.
- `watch` refuses a `cells` of the wrong size even if it has no probe to read. It reports a damaged log after that.
- A name that has moved to another cell is read again by `watch`, and so has two lines at that step.
- 100 probes may at most double the time of a grid of more than about 1,000 cells. 1,000 at EVERY 1,000,000 may add at most half to the time of a 32 x 32 grid.

### The probe log
- A `watch` that's stopped may leave a second log, which doesn't count, and which the next `watch` removes.
- `run` and `watch` check the log's size, its list, and its last 128 MiB or 10,000 records, whichever is less, so that a long history doesn't slow them. With an empty list, `run` skips that last check. `watch` also checks each earlier list that could have a reading at the grid's step.
- A run that finds damage exits with 1 even if it has no step to take, and so does a `watch` without `--clear`. `plan`, `status` and `show` don't look for it.
- Putting back a true copy of the log mends the damage, unless a run has gone on with a pass without it.
- A disk error on the log isn't damage. The run stops, even in the middle of a pass, so that no reading is lost.
- A run that fills the disk gives back the room of any readings that it hadn't journaled.

### Older builds
- A build from before bands reports the journal of an unfinished pass in bands as damaged. A build from before probes says the same of a grid that has probes or readings.
- A list from a build whose `watch` took no readings has none at the step where it was given. Such a build reports a list that this one adds as damaged.
