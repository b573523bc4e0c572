# Notes

## Open questions
- **Which spreading calculation?** SPEC.md gives no formula. Cells are unsigned 32-bit integers. At each step, a cell gives an eighth of its value, rounded down, to each of its four neighbors. Nothing crosses the grid's edge, so the total never changes.
- **How small may a tile get for the sake of more steps?** SPEC.md asks for the most steps per pass, and speaks of borders that *neighboring* tiles need. So a tile is never thinner than its borders are deep, unless it spans the grid.

## Rules that must always hold
1. My finished grid equals a plain two-copy calculation in every cell.
2. After a kill, a power cut or a disk error, running the command again gives me that same grid.
3. A saved border is dropped only after every tile that reads it has durably advanced.
4. A run stays within the memory and scratch space that I gave it.
5. Each pass takes the most steps that fit those limits.
6. I'm never shown a half-stepped grid as a result, and damaged scratch data never gets into my grid.
