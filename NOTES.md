# Notes

## Open questions
- **Is the most steps per pass always wanted?** SPEC.md says so, and it's the default. But it spends the limits on borders and leaves small tiles, which repeat up to about four times the arithmetic and sync often. One run took 105 s that way, and 16 s with `--max-steps-per-pass 25`. Should the default be the fastest plan instead?
- **Which spreading calculation?** SPEC.md gives no formula. Cells are unsigned 32-bit integers. At each step, a cell gives an eighth of its value, rounded down, to each of its four neighbors. Nothing crosses the grid's edge, so the total never changes.
- **How small may a tile get for the sake of more steps?** SPEC.md speaks of borders that *neighboring* tiles need. So a tile is never thinner than its borders are deep, unless it spans the grid or the grid's edge cuts it short.

## Rules that must always hold
1. My finished grid equals a plain two-copy calculation in every cell.
2. After a kill, a power cut or a disk error, running the command again gives me that same grid.
3. A saved border is dropped only after every tile that reads it has durably advanced.
4. A run's cells and files stay within the memory and scratch space that I gave it.
5. Each pass takes the most steps that fit those limits, unless I ask for fewer.
6. I'm never shown a half-stepped grid as a result, and damaged scratch data never gets into my grid.

## Other rules
- A side has 1 to 268,435,456 cells and the last step is 10^18, so that offsets and step numbers fit in 64 bits.
- A pass that has overwritten a tile keeps its steps and tiles. A run whose limits are too small for it is refused, and told what it needs. Later passes follow the new limits and cap.
- A run to a step before the grid's, or before the end of an unfinished pass, is refused.
- All of a pass's scratch space is written before its first tile, and removed after its last. With several rows and columns of tiles, that's a little more than the borders fill.
- If a needed scratch block or the journal is damaged or lost, the run stops, and there's no repair.
- `init` refuses a folder that has a `journal` or a `scratch`, and a `cells` of the wrong size.
- `init`, `run` and `show` don't wait for each other, and say that the grid is busy. `status` and `plan` work during a run.
- `cells` and `scratch` can't be symbolic links that lead out of the folder.
