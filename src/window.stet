// A part of the grid in memory, and the code that advances it in place.
//
// A rectangle is stepped as if it were the whole grid. Where it isn't, wrong values creep in from
// its edge by one cell a step, so a margin of n cells keeps its middle right for n steps.
import ./geometry { Coordinate, Rect, Side }
import ./rule

// The most steps in one sweep through memory. Deeper sweeps would outgrow a core's cache.
const max_depth = 16

// A shorter band isn't worth a core of its own.
const min_band_rows = 128

// `cells` holds `area` row by row. It may be longer, so that one buffer serves every tile.
pub type Window { pub readonly area: Rect, cells: List<u32> } where area.cell_count() <= cells.size

pub fn Window.new(area: Rect, capacity: Size) -> Window {
  require area.cell_count() <= capacity

  Window { area, cells: List.filled(capacity, u32(0)) }
}

// Reuses the buffer for another area. The caller has to fill in its cells.
pub fn Window.move_to(edit self, area: Rect) { @area = area }

// Returns the cells of row `y` that are in the columns of `part`.
pub fn Window.row(self, part: Rect, y: Coordinate) -> edit [u32] {
  require @area.contains(part)

  start = @area.index_of(part.left, y)
  @cells[start..start + part.width()]
}

// The number of extra rows that the memory limit allows for beside a window of this height.
pub fn spare_rows(height: Side) -> Size { 5 + height / 8 }

// How a sweep is shared among the cores, and how many steps it takes.
data Sweep { bands: Side, depth: Side }

// Each band holds two rows for each step, one in transit, and `depth` rows of each neighbor.
fn choose_sweep(height: Side, core_count: Side) -> Sweep {
  claim result.bands * (4 * result.depth + 1) <= spare_rows(height)

  bands = (height / min_band_rows).clamp(1, core_count)
  rows_each = spare_rows(height) / bands
  Sweep { bands, depth: min((rows_each - 1) / 4, max_depth) }
}

// Advances the cells of `tile`, given a window that reaches `steps` cells beyond it or ends where
// the grid does. The window's other cells are left with no meaning.
pub fn Window.advance(edit self, tile: Rect, steps: Int, core_count: Side) {
  require @area.contains(tile)

  sweep = choose_sweep(@area.height(), core_count)
  var steps_left = steps
  while steps_left > 0 {
    depth = min(steps_left, sweep.depth)
    steps_left -= depth
    @sweep(tile.grown(steps_left, @area), Sweep { ..sweep, depth })
  }
}

// The old rows that a band needs from its neighbors, which are being overwritten meanwhile.
type Margins { above: List<u32>, below: List<u32> }

// Advances the cells of `target` by the sweep's depth, with each band of rows on its own core.
fn Window.sweep(edit self, target: Rect, sweep: Sweep) {
  source = target.grown(sweep.depth, @area)
  band_rows = target.height().ceil_div(sweep.bands)
  var margins = List<Margins>()
  for top in target.top..target.bottom by band_rows {
    bottom = min(top + band_rows, target.bottom)
    margins.push(Margins {
      above: @copy_rows(source, max(top - sweep.depth, source.top), top),
      below: @copy_rows(source, bottom, min(bottom + sweep.depth, source.bottom)),
    })
  }

  stride = @area.width()
  first_column = source.left - @area.left
  edit rows = @cells[(target.top - @area.top) * stride..(target.bottom - @area.top) * stride]
  rows.parallel_chunks(band_rows * stride, (start, edit band) => {
    columns = Columns { stride, first: first_column, count: source.width() }
    sweep_band(edit band, columns, margins[start / (band_rows * stride)], sweep.depth)
  })
}

fn Window.copy_rows(self, part: Rect, top: Coordinate, bottom: Coordinate) -> List<u32> {
  var rows = List<u32>()
  rows.reserve((bottom - top) * part.width())
  for y in top..bottom { rows.extend(@row(part, y)) }
  rows
}

// The columns to advance, in rows of `stride` cells.
data Columns { stride: Side, first: Coordinate, count: Side }

// Streams a band through one stage for each step, so that it's read and written only once.
fn sweep_band(edit band: [u32], columns: Columns, margins: Margins, depth: Side) {
  width = columns.count
  band_start = margins.above.size / width
  band_end = band_start + band.size / columns.stride
  row_count = band_end + margins.below.size / width
  var stages = List.filled_by(depth, _ => Stage.new(width)), row = List.filled(width, u32(0))

  // Each stage is one row behind the one before it.
  for tick in 0..band_end + depth {
    if tick < band_start {
      row.copy_from(margins.above[tick * width..][..width])
    } else if tick < band_end {
      row.copy_from(band[(tick - band_start) * columns.stride + columns.first..][..width])
    } else if tick < row_count {
      row.copy_from(margins.below[(tick - band_end) * width..][..width])
    }

    for level in max(tick - row_count, 0)..min(tick + 1, depth) {
      stages[level].feed(edit row, tick - level, row_count)
    }

    finished = tick - depth
    if finished >= band_start {
      band[(finished - band_start) * columns.stride + columns.first..][..width].copy_from(row)
    }
  }
}

// One step of a sweep. It holds the last two rows that it was given.
type Stage { above: List<u32>, middle: List<u32> }

fn Stage.new(width: Side) -> Stage {
  Stage { above: List.filled(width, u32(0)), middle: List.filled(width, u32(0)) }
}

// Takes row `y`, and leaves row `y - 1` in its place, one step on. The first and last rows stand in
// for their own missing neighbors, so `y` runs up to `row_count` itself, where `row` is ignored.
fn Stage.feed(edit self, edit row: List<u32>, y: Int, row_count: Int) {
  if y == 0 {
    @above.copy_from(row)
    @middle.copy_from(row)
    return
  }

  if y == row_count { row.copy_from(@middle) }
  rule.spread_row(edit @above, @middle, row)
  swap(edit @above, edit @middle)
  swap(edit @middle, edit row)
}
