// Random cells, for trying the engine out.
import io
import random
import ./geometry { Dimensions, cell_bytes }

const piece_cells = 16 * 1024

// Passes a cells file to `add` a piece at a time. Its values are below 1,000.
pub fn generate(grid: Dimensions, seed: Int, add: fn([u8]) fails io.Error) {
  count = grid.area().cell_count()
  var rng = random.new(seed), piece = List<u8>()
  piece.reserve(cell_bytes * piece_cells)
  for start in 0..count by piece_cells {
    piece.clear()
    for _ in start..min(start + piece_cells, count) { piece.put_le32(u32(rng.below(1000))) }
    add(piece)
  }
}
