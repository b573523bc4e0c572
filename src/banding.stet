// How a pass goes through the grid in bands, which are tiles as wide as the grid.
//
// The rows that a band overwrites are the border of the bands below it. They're saved once, in a
// ring in the scratch file, where they serve both those bands and a restart after a crash.
import ./geometry { Dimensions, Side, cell_bytes }
import ./packing { Packing }
import ./stage { max_stage_steps }
import ./strips { StripsShape }

pub type RowCount = Int where 1 <= it <= 64
pub type WorkerCount = Int where 1 <= it <= max_workers

pub const max_workers = 64

// A piece is a few rows that are read, packed and saved together.
pub data Banding {
  grid: Dimensions,
  steps: Side,
  piece_rows: RowCount,
  band_pieces: RowCount,
  workers: WorkerCount,  // Each holds one band.
  ring_bytes: Size,
} where steps <= grid.width and piece_rows * band_pieces >= 2

// Before each piece in the ring. It's a whole vector, which keeps the copying aligned.
pub const header_bytes = 64

pub fn Banding.band_rows(self) -> Side { @piece_rows * @band_pieces }
pub fn Banding.piece_count(self) -> Size { @grid.height.ceil_div(@piece_rows) }
pub fn Banding.row_bytes(self) -> Size { cell_bytes * @grid.width }

// The first row of a piece, or the grid's height for the one past the last.
pub fn Banding.piece_top(self, piece: Size) -> Size { min(piece * @piece_rows, @grid.height) }

pub fn Banding.rows_in(self, piece: Size) -> Size { @piece_top(piece + 1) - @piece_top(piece) }

// The first piece whose old values are needed to work out the rows from `row` on.
pub fn Banding.first_needed(self, row: Size) -> Size { max(row - @steps, 0) / @piece_rows }

// A line is a row with its mirror image on both sides, a cell for each step. The images step just
// as the row does, so they give its first and last cells back the shares that would cross the edge.
pub fn Banding.line_cells(self) -> Size { @grid.width + 2 * @steps }

pub fn Banding.record_bytes(self, packed: Packing, rows: Size) -> Size {
  header_bytes + rows * packed.line_bytes(@line_cells())
}

// Room for a border and one more piece, even of cells that can't be packed any smaller.
pub fn Banding.least_ring_bytes(self) -> Int {
  (@steps.ceil_div(@piece_rows) + 1) * @record_bytes(packing.widest, @piece_rows)
}

pub fn Banding.stage_count(self) -> Side { @steps.ceil_div(max_stage_steps) }

// The last stage may take fewer.
pub fn Banding.stage_steps(self) -> Side {
  claim result <= min(@steps, max_stage_steps)

  @steps.ceil_div(@stage_count())
}

pub fn Banding.band_shape(self) -> StripsShape {
  stage.shape_for(@line_cells(), @stage_steps(), @band_rows())
}

// The heap rounds a list up by as much as a quarter, but no more than this. Huge pages, or the
// list that was there before, make all of it count.
const most_rounding = 4 << 20

// This is for cells that can't be packed any smaller.
pub fn Banding.memory_needed(self) -> Int {
  claim never panics

  row = StripsShape { ..@band_shape(), height: 1 }.most_bytes()

  // Each stage has two lists of rows, and each worker has one.
  strips = row * (2 * @steps + @workers * @band_rows())
  rounding = min(strips / 4, (2 * @stage_count() + @workers) * most_rounding)

  // A piece as it's read and as it's packed, and a few lines in transit.
  buffers = row * (3 * @piece_rows + 4)

  most_records = @ring_bytes / @record_bytes(packing.narrowest, @piece_rows) + 2
  strips + rounding + (@workers + 1) * buffers + 16 * most_records
}

// On a narrower grid, most of a vector's work would go into its overhang.
const min_width = 512

// A piece this size stays in a core's cache, and larger reads and writes are no faster.
const piece_bytes = 128 * 1024

// A block of 64 rows just fits the fastest cache. A taller band makes fewer trips through the
// stages' rows, which only pays if there are too many of those to stay in cache.
fn best_band_rows(steps: Side) -> RowCount {
  if steps > 64 { 64 } else { 32 }
}

// With this much of the ring beyond the border, the disk stays busy between journal entries.
const ring_lead_bytes = 32 << 20

// Returns a way to take these steps in bands, or none if they don't fit or don't suit the grid.
pub fn plan(
  grid: Dimensions,
  steps: Int,
  memory: Int,
  ring_space: Int,
  core_count: Side,
) -> Banding? {
  claim if result is some(chosen) {
    chosen.grid == grid
      and chosen.steps == steps
      and chosen.memory_needed() <= memory
      and chosen.least_ring_bytes() <= chosen.ring_bytes <= ring_space
  }

  if grid.width < min_width or not (1 <= steps <= min(grid.width / 4, grid.height / 2)) {
    return none
  }

  var band_rows = best_band_rows(steps), workers = min(core_count, max_workers)
  while band_rows >= 2 {
    if with_ring(grid, steps, band_rows, workers, ring_space) is some(candidate)
        and candidate.memory_needed() <= memory {
      return candidate
    }

    if band_rows <= workers { workers = workers.ceil_div(2) } else { band_rows /= 2 }
  }

  none
}

// Takes the largest pieces that the ring has room for.
fn with_ring(
  grid: Dimensions,
  steps: Side,
  band_rows: RowCount,
  workers: WorkerCount,
  ring_space: Int,
) -> Banding? {
  require steps <= grid.width, band_rows >= 2

  for piece_rows in reverse 1..band_rows + 1 {
    is_too_large = piece_rows > 1 and piece_rows * cell_bytes * grid.width > piece_bytes
    if is_too_large or band_rows % piece_rows != 0 { continue }

    band_pieces = band_rows / piece_rows
    bare = Banding { grid, steps, piece_rows, band_pieces, workers, ring_bytes: 0 }
    least = bare.least_ring_bytes()
    if least <= ring_space {
      lead = min(ring_lead_bytes, bare.row_bytes() * grid.height / 4)
      return Banding { ..bare, ring_bytes: try Size.of(min(least + lead, ring_space)) }
    }
  }

  none
}
