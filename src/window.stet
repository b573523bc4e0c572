// A tile and its margin in memory, and the code that advances them in place.
//
// A rectangle is stepped as if it were the whole grid. Where it isn't, wrong values creep in from
// its edge by one cell a step, so a margin of n cells keeps its middle right for n steps.
import parallel
import ./geometry { Coordinate, Dimensions, Rect, Side, max_side }
import ./model { Grid }
import ./rule
import ./tap { Tap }

part window_taps, proofs/window, proofs/window_taps

// The most steps in one sweep through memory. Deeper sweeps would outgrow a core's cache.
const max_depth = 16

// A slab is the rows of a window that one core steps. A shorter one isn't worth a core of its own.
const min_slab_rows = 128

// `cells` holds `area` row by row. It may be longer, so that one buffer serves every tile.
pub type Window { pub readonly area: Rect, cells: List<u32>, depth: Side, buffers: List<Buffers> }
  where area.cell_count() <= cells.size

// It has room for any area up to the size `largest`.
pub fn Window.new(area: Rect, largest: Dimensions, core_count: Side = 1) -> Window {
  require area.cell_count() <= largest.area().cell_count()

  sweep = choose_sweep(largest.height, core_count)
  Window {
    area,
    cells: List.filled(largest.area().cell_count(), u32(0)),
    depth: sweep.depth,
    buffers: List.filled_by(sweep.slabs, _ => Buffers(largest.width, sweep.depth)),
  }
}

// Reuses the buffer for another area. The caller has to fill in its cells.
pub fn Window.move_to(edit self, area: Rect) { @area = area }

// Returns the cells of row `y` that are in the columns of `part`.
pub fn Window.row(self, part: Rect, y: Coordinate) -> edit [u32] {
  require @area.contains(part)

  start = @area.index_of(part.left, y)
  @cells[start..start + part.width()]
}

// The number of extra rows that the memory limit allows for beside a window of this height.
pub fn spare_rows(height: Side) -> Size { 5 + height / 8 }

// How a sweep is shared among the cores, and how many steps it takes.
data Sweep { slabs: Side, depth: Side }

fn slab_count(height: Side, core_count: Side) -> Side {
  (height / min_slab_rows).clamp(1, core_count)
}

// Each slab holds two rows for each step, one in transit, and `depth` rows of each neighbor.
fn choose_sweep(height: Side, core_count: Side) -> Sweep {
  claim result.slabs * (4 * result.depth + 1) <= spare_rows(height)

  slabs = slab_count(height, core_count)
  rows_each = spare_rows(height) / slabs
  Sweep { slabs, depth: min((rows_each - 1) / 4, max_depth) }
}

// Whether the cells of `part` are the plain calculation's at a step.
pub spec fn Window.holds(self, grid: Grid, step: Int, part: Rect) -> Bool {
  every y in part.top..part.bottom {
    every x in part.left..part.right {
      @cell(x - @area.left, y - @area.top) == grid.value(step, x, y)
    }
  }
}

// It counts from the window's corner.
spec fn Window.cell(self, x: Int, y: Int) -> u32 { cell_at(@cells, @area.width(), x, y) }

spec fn cell_at(cells: [u32], stride: Int, x: Int, y: Int) -> u32 {
  cells.get(y * stride + x) else 0
}

// Whether it has the grid's cells at step 0, as far as a tile's steps reach.
spec fn Window.is_enough(self, grid: Grid, tile: Rect, steps: Int) -> Bool {
  whole = grid.size.area()
  steps >= 0
    and whole.contains(@area)
    and whole.contains(tile)
    and @area == tile.grown(steps, whole)
    and @holds(grid, 0, @area)
}

// Advances the cells of `tile`, given a window that reaches `steps` cells beyond it or ends where
// the grid does. The window's other cells are left with no meaning.
//
// The taps are in the tile, from top to bottom. For a few steps around each at which one is due,
// `record` is given its probe, the number of steps before those, and its cell's value after each.
pub fn Window.advance<E>(
  edit self,
  tile: Rect,
  steps: Int,
  taps: [Tap],
  record: fn(Size, Int, [u32]) fails E,
) {
  require @area.contains(tile), steps >= 0, are_taps_of(taps, tile)
  claim every grid: Grid {
    whole = grid.size.area()
    if succeeds
        and whole.contains(@area)
        and @area == tile.grown(steps, whole)
        and (old self).holds(grid, 0, @area) {
      @holds(grid, steps, tile)
    }
  } by {
    window_is_enough(old self, self, grid, tile, steps)
  }

  // Each value that's recorded is the plain calculation's, at that cell and step.
  claim before record_history(tap, steps_done, values, _) {
    (old self).gives(tile, steps, tap, steps_done, values)
  }

  var schedule = Schedule(taps, @depth), histories = List.filled(taps.size, [u32(0); max_depth])
  var steps_done = 0
  while steps_done < steps {
    // The cells that the tile still depends on are right so far.
    invariant 0 <= steps_done <= steps
      and @follows((old self).as_grid(), steps_done, tile.grown(steps - steps_done, @area))

    stretch = min(schedule.begin_stretch(taps, steps_done), steps - steps_done)
    steps_left = steps - steps_done - stretch
    spec (start, before) = ((old self).as_grid(), self)
    @take_stretch(tile, stretch, steps_left, schedule.followed, edit histories)
    proof sweeps_add_up(start, before, self, tile, steps_done, stretch, steps_left)
    proof histories_add_up(
      start,
      before,
      tile,
      schedule.followed,
      histories,
      histories,
      steps_done,
      0,
      stretch,
      steps_left,
    )

    for at, tap in schedule.followed {
      values = histories[at][..stretch]
      proof tap_is_enough(old self, tile, steps, tap, steps_done, values)
      record_history(tap, steps_done, values, record)
    }

    steps_done += stretch
  }
}

// Takes a few steps of the cells that the tile depends on, with `steps_left` more to come. Each
// tap's history gets its cell's value after each.
inline fn Window.take_stretch(
  edit self,
  tile: Rect,
  steps: Side,
  steps_left: Int,
  taps: [Tap],
  edit histories: [History],
) {
  require @area.contains(tile), steps_left >= 0, histories.size >= taps.size
  proved require are_in_order(taps, tile), steps_left + steps <= Int.max_value()
  claim @follows((old self).as_grid(), steps, tile.grown(steps_left, @area))
  claim all_have_values(histories, taps, @area, (old self).as_grid(), 0, 0, steps)

  slabs = slab_count(@area.height(), @buffers.size)
  var taken: Size = 0
  while taken < steps {
    // The cells that the tile still depends on are right so far, and so are the histories.
    invariant taken <= steps
      and @follows((old self).as_grid(), taken, tile.grown(steps_left + steps - taken, @area))
    invariant all_have_values(histories, taps, @area, (old self).as_grid(), 0, 0, taken)

    depth = min(steps - taken, @depth)
    margin = steps_left + steps - taken - depth
    spec (start, before, earlier) = ((old self).as_grid(), self, histories)
    @sweep(tile.grown(margin, @area), Sweep { slabs, depth }, taps, edit histories, taken)
    proof sweeps_add_up(start, before, self, tile, taken, depth, margin)
    proof histories_add_up(
      start, before, tile, taps, earlier, histories, taken, taken, depth, margin,
    )
    taken += depth
  }
}

// What a core holds as it sweeps a slab. The lists are made once, since freed ones would stay in
// the heap, beyond the memory limit.
type Buffers {
  above: List<u32>,  // old rows of the neighboring slabs, which are being overwritten meanwhile
  below: List<u32>,
  row: List<u32>,  // the one in transit
  levels: List<Level>,
  taps: SlabTaps = SlabTaps {},
}

fn Buffers.new(width: Side, depth: Side) -> Buffers {
  Buffers {
    above: with_room(depth * width),
    below: with_room(depth * width),
    row: with_room(width),
    levels: List.filled_by(depth, _ => Level { above: with_room(width), middle: with_room(width) }),
  }
}

fn with_room(cell_count: Size) -> List<u32> {
  var cells = List<u32>()
  cells.reserve(cell_count)
  cells
}

fn copy_over(edit row: List<u32>, source: [u32]) {
  claim row == source

  row.clear()
  row.extend(source)
}

// Advances the cells of `target` by the sweep's depth, with each slab of rows on its own core.
// Each tap's values are added to the `held` that its history has.
fn Window.sweep(
  edit self,
  target: Rect,
  sweep: Sweep,
  taps: [Tap],
  edit histories: [History],
  held: Size,
) {
  require held + sweep.depth <= max_depth, histories.size >= taps.size
  proved require are_in_order(taps, target)
  claim @follows((old self).as_grid(), sweep.depth, target)
  claim keep_values(old histories, histories, held)
  claim all_have_values(histories, taps, @area, (old self).as_grid(), 0, held, sweep.depth)

  source = target.grown(sweep.depth, @area)
  columns = Columns {
    stride: @area.width(),
    first: source.left - @area.left,
    count: source.width(),
  }

  (first_row, end_row) = (source.top - @area.top, source.bottom - @area.top)
  (top, bottom) = (target.top - @area.top, target.bottom - @area.top)
  slab_rows = target.height().ceil_div(sweep.slabs)
  edit buffers = @buffers[..target.height().ceil_div(slab_rows)]
  spec cut = Cut { window: old self, target, depth: sweep.depth, slab_rows }
  for slab in 0..buffers.size {
    invariant every done in 0..slab {
      cut.has_margins(buffers[done], done) and cut.has_taps(buffers[done].taps, taps, done)
    }

    (start, end) = (top + slab * slab_rows, min(top + (slab + 1) * slab_rows, bottom))
    columns.copy_rows(@cells, max(start - sweep.depth, first_row), start, edit buffers[slab].above)
    columns.copy_rows(@cells, end, min(end + sweep.depth, end_row), edit buffers[slab].below)
    buffers[slab].taps.begin(
      taps,
      source.left,
      @area.top + max(start - sweep.depth, first_row),
      (@area.top + start, @area.top + end),
    )
  }

  edit rows = @cells[top * columns.stride..bottom * columns.stride]
  parallel.each_index(buffers.size, slab => {
    invariant every later in slab..buffers.size { cut.has_margins(buffers[later], later) }
    invariant every done in 0..slab { cut.is_tapped(buffers[done].taps, taps, done) }

    prove cut.columns() == columns and rows.size == target.height() * columns.stride
    prove cut.start(slab) == slab * (slab_rows * columns.stride)
    prove cut.start(slab + 1) == min((slab + 1) * (slab_rows * columns.stride), rows.size)
    spec (before, margins) = (rows, buffers[slab])
    sweep_slab(
      edit rows.chunk_up_to(slab, slab_rows * columns.stride),
      columns,
      sweep.depth,
      taps,
      edit buffers[slab],
    )
    proof slab_is_swept(cut, before, rows, margins, slab)
    proof slab_is_tapped(cut, before, margins, buffers[slab].taps, taps, slab)
  })

  proof target_is_swept(cut, rows, self, buffers.size)
  if taps.is_empty() { return }

  for slab in 0..buffers.size {
    invariant every at in 0..taps.size {
      if taps[at].y < @area.top + cut.top(slab) {
        has_values(histories, at, taps[at], @area, (old self).as_grid(), 0, held, sweep.depth)
      }
    }

    buffers[slab].taps.copy_to(edit histories, held, sweep.depth)
  }
}

// The columns to advance, in rows of `stride` cells.
data Columns { stride: Side, first: Coordinate, count: Side }

fn Columns.copy_rows(self, cells: [u32], top: Size, bottom: Size, edit rows: List<u32>) {
  require top <= bottom
  claim @are_copied(cells, top, bottom, rows)

  rows.clear()
  for y in top..bottom { rows.extend(cells[y * @stride + @first..][..@count]) }
}

// Streams a slab through one level for each step, so that it's read and written only once.
fn sweep_slab(edit slab: [u32], columns: Columns, depth: Side, taps: [Tap], edit buffers: Buffers) {
  require columns.first + columns.count <= columns.stride, slab.size >= columns.stride
  require slab.size / columns.stride
      + buffers.above.size / columns.count
      + buffers.below.size / columns.count
    <= max_side
  spec input = columns.as_grid(old slab, old buffers)
  proved require are_sorted(taps), depth <= max_depth
  spec is_within = (old buffers).taps.are_within(taps, input)
  claim buffers.taps.has_place_of((old buffers).taps)
  claim not is_within
    or buffers.taps.are_read(
      taps,
      input,
      depth,
      (old buffers).above.size / columns.count + slab.size / columns.stride + depth,
    )
  claim columns.are_stepped(
    slab,
    input,
    depth,
    (old buffers).above.size / columns.count,
    slab.size / columns.stride,
  )

  width = columns.count
  slab_start = buffers.above.size / width
  slab_end = slab_start + slab.size / columns.stride
  row_count = slab_end + buffers.below.size / width
  edit row = buffers.row
  buffers.taps.finished = buffers.taps.first

  // Each level is one row behind the one before it.
  for tick in 0..slab_end + depth {
    // The rows that have come out are stepped, and those that haven't gone in are untouched.
    invariant columns.are_stepped(slab, input, depth, slab_start, tick - depth - slab_start)
    invariant every at in max(tick - slab_start, 0) * columns.stride..slab.size {
      slab[at] == (old slab)[at]
    }

    if tick < slab_start {
      copy_over(edit row, buffers.above[tick * width..][..width])
    } else if tick < slab_end {
      copy_over(edit row, slab[(tick - slab_start) * columns.stride + columns.first..][..width])
    } else if tick < row_count {
      copy_over(edit row, buffers.below[(tick - slab_end) * width..][..width])
    }

    for level in max(tick - row_count, 0)..min(tick + 1, depth) {
      invariant are_fed(buffers.levels, input, depth, tick, level)
      invariant if 0 <= tick - level < row_count { is_row(row, input, level, tick - level) }

      buffers.levels[level].feed(
        edit row,
        tick - level,
        row_count,
        proof_only(input),
        proof_only(level),
      )
    }

    buffers.taps.read(taps, buffers.levels, row, tick, depth, proof_only(input))

    finished = tick - depth
    if finished >= slab_start {
      slab[(finished - slab_start) * columns.stride + columns.first..][..width].copy_from(row)
    }
  }
}

// One step of a sweep. It holds the last two rows that it was given.
type Level { above: List<u32>, middle: List<u32> }

// Takes row `y`, and leaves row `y - 1` in its place, one step on. The first and last rows stand in
// for their own missing neighbors, so `y` runs up to `row_count` itself, where `row` is ignored.
// For the proof, they're the rows of `grid` at `step`.
fn Level.feed(
  edit self,
  edit row: List<u32>,
  y: Int,
  row_count: Int,
  grid: ProofOnly<Grid>,
  step: ProofOnly<Size>,
) {
  proved require row_count == grid.size.height, 0 <= y <= row_count
  proved require (y == 0 or @is_before(grid, step, y))
    and (y == row_count or is_row(row, grid, step, y))
  claim y == row_count or @is_before(grid, step, y + 1)
  claim y == 0 or is_row(row, grid, step + 1, y - 1)

  if y == 0 {
    copy_over(edit @above, row)
    copy_over(edit @middle, row)
    return
  }

  if y == row_count { copy_over(edit row, @middle) }
  rule.spread_row(edit @above, @middle, row)

  swap(edit @above, edit @middle)
  swap(edit @middle, edit row)
}
