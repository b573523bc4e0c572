// Why a window's sweeps give the plain calculation's cells.
part of window

spec fn Window.as_grid(self) -> Grid {
  opaque

  claim result.size.width == @area.width() and result.size.height == @area.height()
  claim every y in 0..@area.height() {
    every x in 0..@area.width() { result.value(0, x, y) == @cell(x, y) }
  }

  rows = range_list(0, @area.height()).map(y => range_list(0, @area.width()).map(x => @cell(x, y)))
  Grid { size: Dimensions { width: @area.width(), height: @area.height() }, rows }
}

// The same as `holds`, for a grid that's just the window.
spec fn Window.follows(self, grid: Grid, step: Int, part: Rect) -> Bool {
  every y in part.top - @area.top..part.bottom - @area.top {
    every x in part.left - @area.left..part.right - @area.left {
      @cell(x, y) == grid.value(step, x, y)
    }
  }
}

proof fn window_is_enough(before: Window, now: Window, grid: Grid, tile: Rect, steps: Int) {
  spec whole = grid.size.area()

  require now.area == before.area,
    now.area.contains(tile),
    steps >= 0,
    now.follows(before.as_grid(), steps, tile)

  claim if whole.contains(now.area)
      and now.area == tile.grown(steps, whole)
      and before.holds(grid, 0, now.area) {
    now.holds(grid, steps, tile)
  }

  if whole.contains(now.area)
      and now.area == tile.grown(steps, whole)
      and before.holds(grid, 0, now.area) {
    prove every y in tile.top..tile.bottom {
      every x in tile.left..tile.right {
        now.cell(x - now.area.left, y - now.area.top) == grid.value(steps, x, y)
      }
    } by {
      model.parts_step_alike(before.as_grid(), grid, 0, now.area, steps, x, y)
    }
  }
}

// Only the cells within reach of a cell count, whatever the rest of the window holds.
proof fn near_cells_decide(
  start: Grid,
  window: Window,
  step: Int,
  source: Rect,
  steps: Int,
  x: Int,
  y: Int,
) {
  spec area = Rect {
    left: source.left - window.area.left,
    top: source.top - window.area.top,
    right: source.right - window.area.left,
    bottom: source.bottom - window.area.top,
  }

  require window.area.contains(source), start.size == window.as_grid().size, step >= 0, steps >= 0
  require window.follows(start, step, source), model.surrounds(area, start.size, x, y, steps)
  decreases steps

  claim window.as_grid().value(steps, x, y) == start.value(step + steps, x, y)

  if steps > 0 {
    near_cells_decide(start, window, step, source, steps - 1, x, y)
    near_cells_decide(start, window, step, source, steps - 1, x, max(y - 1, 0))
    near_cells_decide(start, window, step, source, steps - 1, x, min(y + 1, start.size.height - 1))
    near_cells_decide(start, window, step, source, steps - 1, max(x - 1, 0), y)
    near_cells_decide(start, window, step, source, steps - 1, min(x + 1, start.size.width - 1), y)
  }
}

proof fn sweeps_add_up(
  start: Grid,
  before: Window,
  now: Window,
  tile: Rect,
  step: Int,
  depth: Side,
  steps_left: Int,
) {
  spec area = now.area

  require area == before.area,
    area.contains(tile),
    start.size == before.as_grid().size,
    step >= 0,
    0 <= steps_left <= Int.max_value() - depth

  spec source = tile.grown(steps_left + depth, area)
  spec target = tile.grown(steps_left, area)

  require before.follows(start, step, source), now.follows(before.as_grid(), depth, target)

  claim now.follows(start, step + depth, target)

  prove every y in target.top - area.top..target.bottom - area.top {
    every x in target.left - area.left..target.right - area.left {
      now.cell(x, y) == start.value(step + depth, x, y)
    }
  } by {
    near_cells_decide(start, before, step, source, depth, x, y)
  }
}

spec fn is_row(row: [u32], grid: Grid, step: Int, y: Int) -> Bool {
  row.size == grid.size.width and every x in 0..row.size { row[x] == grid.value(step, x, y) }
}

// It has the two rows above the row `y`.
spec fn Level.is_before(self, grid: Grid, step: Int, y: Int) -> Bool {
  is_row(@above, grid, step, max(y - 2, 0)) and is_row(@middle, grid, step, y - 1)
}

// The first `fed` levels have had their rows of this tick.
spec fn are_fed(levels: [Level], grid: Grid, depth: Int, tick: Int, fed: Int) -> Bool {
  every level in 0..min(depth, levels.size) {
    y = tick - level + if level < fed { 1 } else { 0 }
    if 0 < y <= grid.size.height { levels[level].is_before(grid, level, y) }
  }
}

spec fn Columns.are_copied(self, cells: [u32], top: Int, bottom: Int, rows: [u32]) -> Bool {
  rows.size == (bottom - top) * @count and every y in 0..bottom - top {
    every x in 0..@count {
      cell_at(rows, @count, x, y) == cell_at(cells, @stride, @first + x, top + y)
    }
  }
}

spec fn Columns.row_count(self, slab: [u32], buffers: Buffers) -> Int {
  buffers.above.size / @count + slab.size / @stride + buffers.below.size / @count
}

// A cell of a slab with its neighbors' rows around it.
spec fn Columns.cell(self, slab: [u32], buffers: Buffers, x: Int, y: Int) -> u32 {
  start = buffers.above.size / @count
  end = start + slab.size / @stride
  if y < start { return cell_at(buffers.above, @count, x, y) }
  if y < end {
    cell_at(slab, @stride, @first + x, y - start)
  } else {
    cell_at(buffers.below, @count, x, y - end)
  }
}

spec fn Columns.as_grid(self, slab: [u32], buffers: Buffers) -> Grid {
  opaque
  spec height = @row_count(slab, buffers).clamp(1, max_side)
  claim result.size.width == @count and result.size.height == height
  claim every y in 0..height {
    every x in 0..@count { result.value(0, x, y) == @cell(slab, buffers, x, y) }
  }

  size = Dimensions { width: @count, height: @row_count(slab, buffers).clamp(1, max_side) }
  rows =
    range_list(0, size.height).map(y => range_list(0, @count).map(x => @cell(slab, buffers, x, y)))
  Grid { size, rows }
}

// The slab's first `count` rows are the grid's at a step, from its row `top` on.
spec fn Columns.are_stepped(
  self,
  slab: [u32],
  grid: Grid,
  step: Int,
  top: Int,
  count: Int,
) -> Bool {
  every y in 0..count {
    every x in 0..@count {
      cell_at(slab, @stride, @first + x, y) == grid.value(step, x, top + y)
    }
  }
}

// How a sweep cuts its target into slabs. Rows and columns count from the window's corner.
spec data Cut { window: Window, target: Rect, depth: Side, slab_rows: Side }
  where window.area.contains(target)

spec fn Cut.top(self, slab: Int) -> Int {
  min(@target.top + slab * @slab_rows, @target.bottom) - @window.area.top
}

// Where a slab starts among the cells of the target's rows.
spec fn Cut.start(self, slab: Int) -> Int { (@top(slab) - @top(0)) * @window.area.width() }

spec fn Cut.first_row(self, slab: Int) -> Int { max(@top(slab) - @depth, 0) }
spec fn Cut.end_row(self, slab: Int) -> Int { min(@top(slab + 1) + @depth, @window.area.height()) }

spec fn Cut.columns(self) -> Columns {
  source = @target.grown(@depth, @window.area)
  Columns {
    stride: @window.area.width(),
    first: source.left - @window.area.left,
    count: source.width(),
  }
}

spec fn Cut.has_margins(self, buffers: Buffers, slab: Int) -> Bool {
  @columns().are_copied(@window.cells, @first_row(slab), @top(slab), buffers.above)
    and @columns().are_copied(@window.cells, @top(slab + 1), @end_row(slab), buffers.below)
}

// `rows` has the target's rows. Those in the first slabs are stepped, and the rest are as they
// were.
spec fn Cut.is_swept(self, rows: [u32], slabs: Int) -> Bool {
  area = @window.area
  rows.size == @target.height() * area.width() and every y in 0..@target.height() {
    every x in 0..area.width() {
      if y >= slabs * @slab_rows {
        cell_at(rows, area.width(), x, y) == @window.cell(x, @top(0) + y)
      } else if @target.left <= area.left + x < @target.right {
        cell_at(rows, area.width(), x, y) == @window.as_grid().value(@depth, x, @top(0) + y)
      }
    }
  }
}

// The cells that a slab's sweep is given.
spec fn Cut.source(self, slab: Size) -> Rect {
  columns = @columns()
  Rect {
    left: columns.first,
    top: min(@first_row(slab), @end_row(slab) - 1),
    right: columns.first + columns.count,
    bottom: @end_row(slab),
  }
}

proof fn slab_is_part(cut: Cut, before: [u32], margins: Buffers, slab: Size) {
  spec columns = cut.columns()
  spec (top, bottom) = (cut.top(slab) - cut.top(0), cut.top(slab + 1) - cut.top(0))
  spec (from, to) = (cut.start(slab), cut.start(slab + 1))

  require top < bottom,
    cut.is_swept(before, slab),
    cut.has_margins(margins, slab),
    to <= before.size

  spec input = columns.as_grid(before[from..to], margins)

  claim model.is_part(input, cut.window.as_grid(), 0, cut.source(slab))
  claim margins.above.size / columns.count == cut.top(slab) - cut.first_row(slab)
  claim (to - from) / columns.stride == bottom - top

  (start, area) = (cut.window.as_grid(), cut.source(slab))
  above = cut.top(slab) - area.top
  prove margins.above.size / columns.count == above and (to - from) / columns.stride == bottom - top
  prove margins.below.size / columns.count == area.bottom - cut.top(slab + 1)
  prove every y in 0..area.height() {
    every x in 0..area.width() {
      input.value(0, x, y) == start.value(0, area.left + x, area.top + y)
    }
  } by {
    if above <= y < above + bottom - top {
      prove cell_at(before[from..to], columns.stride, area.left + x, y - above)
        == cell_at(before, columns.stride, area.left + x, top + y - above)
    }
  }
}

proof fn slab_is_swept(cut: Cut, before: [u32], now: [u32], margins: Buffers, slab: Size) {
  spec columns = cut.columns()
  spec (top, bottom) = (cut.top(slab) - cut.top(0), cut.top(slab + 1) - cut.top(0))
  spec (from, to) = (cut.start(slab), cut.start(slab + 1))

  require top < bottom,
    cut.is_swept(before, slab),
    cut.has_margins(margins, slab),
    now.size == before.size,
    to <= before.size

  spec input = columns.as_grid(before[from..to], margins)

  require now[..from] == before[..from], now[to..] == before[to..]
  require columns.are_stepped(
    now[from..to],
    input,
    cut.depth,
    margins.above.size / columns.count,
    (to - from) / columns.stride,
  )

  claim cut.is_swept(now, slab + 1)

  start = cut.window.as_grid()
  area = cut.source(slab)
  slab_is_part(cut, before, margins, slab)

  prove every y in top..bottom {
    every x in cut.target.left - cut.window.area.left..cut.target.right - cut.window.area.left {
      cell_at(now, columns.stride, x, y) == start.value(cut.depth, x, cut.top(0) + y)
    }
  } by {
    prove cell_at(now, columns.stride, x, y)
      == cell_at(now[from..to], columns.stride, columns.first + (x - area.left), y - top)
    model.parts_step_alike(input, start, 0, area, cut.depth, x, cut.top(0) + y)
  }

  prove every y in 0..cut.target.height() {
    every x in 0..columns.stride {
      if y < top or y >= bottom {
        cell_at(now, columns.stride, x, y) == cell_at(before, columns.stride, x, y)
      }
    }
  }
}

proof fn target_is_swept(cut: Cut, rows: [u32], now: Window, slabs: Int) {
  spec stride = now.area.width()

  require now.area == cut.window.area,
    cut.is_swept(rows, slabs),
    slabs * cut.slab_rows >= cut.target.height()
  require cut.top(0) * stride + rows.size <= now.cells.size,
    now.cells[cut.top(0) * stride..][..rows.size] == rows

  claim now.follows(cut.window.as_grid(), cut.depth, cut.target)

  prove every y in cut.top(0)..cut.top(0) + cut.target.height() {
    every x in 0..stride { now.cell(x, y) == cell_at(rows, stride, x, y - cut.top(0)) }
  }
}
