// Why a window's taps get the plain calculation's values.
part of window

spec fn are_sorted(taps: [Tap]) -> Bool {
  every later in 0..taps.size {
    every earlier in 0..later { taps[earlier].y <= taps[later].y }
  }
}

spec fn are_in_order(taps: [Tap], area: Rect) -> Bool {
  are_sorted(taps) and every at in 0..taps.size { area.has(taps[at].x, taps[at].y) }
}

// It has just the taps in these rows, and room for their values.
spec fn SlabTaps.is_for(self, taps: [Tap], top: Int, bottom: Int) -> Bool {
  @first <= @end <= taps.size
    and @end - @first <= @histories.size
    and every at in 0..taps.size { (@first <= at < @end) == (top <= taps[at].y < bottom) }
}

spec fn SlabTaps.has_place_of(self, other: SlabTaps) -> Bool {
  (@left, @top, @first, @end) == (other.left, other.top, other.first, other.end)
    and @histories.size == other.histories.size
}

spec fn SlabTaps.are_within(self, taps: [Tap], grid: Grid) -> Bool {
  @first <= @end <= taps.size
    and @end - @first <= @histories.size
    and every at in @first..@end { grid.has(taps[at].x - @left, taps[at].y - @top) }
}

spec fn value_in(histories: [History], at: Int, step: Int) -> Int {
  if 0 <= at < histories.size and 0 <= step < max_depth { histories[at][step] } else { 0 }
}

// A tap has the values that come before a tick.
spec fn SlabTaps.has_read(self, taps: [Tap], at: Int, grid: Grid, depth: Int, tick: Int) -> Bool {
  0 <= at < taps.size and every step in 0..depth {
    (x, y) = (taps[at].x - @left, taps[at].y - @top)
    if y + step + 1 < tick {
      value_in(@histories, at - @first, step) == grid.value(step + 1, x, y)
    }
  }
}

spec fn SlabTaps.are_read(self, taps: [Tap], grid: Grid, depth: Int, tick: Int) -> Bool {
  @first <= @finished <= @end <= taps.size and every at in @first..@end {
    @has_read(taps, at, grid, depth, tick)
      and (at < @finished) == (taps[at].y - @top + depth < tick)
  }
}

// The first `steps` values have been copied, and the next for the taps before `next`.
spec fn SlabTaps.are_copied(
  self,
  before: [History],
  now: [History],
  held: Int,
  steps: Int,
  next: Int,
) -> Bool {
  now.size == before.size and every at in 0..now.size {
    every step in 0..max_depth {
      is_copied = @first <= at < @end
        and held <= step < held + steps + if at < next { 1 } else { 0 }
      value_in(now, at, step)
        == if is_copied {
          value_in(@histories, at - @first, step - held)
        } else {
          value_in(before, at, step)
        }
    }
  }
}

// From `held` on, a tap's history has its values after the grid's step `done` and `count` more.
// The grid's corner is the area's.
spec fn has_values(
  histories: [History],
  at: Int,
  tap: Tap,
  area: Rect,
  grid: Grid,
  done: Int,
  held: Int,
  count: Int,
) -> Bool {
  every step in held..held + count {
    value_in(histories, at, step)
      == grid.value(done + step - held + 1, tap.x - area.left, tap.y - area.top)
  }
}

spec fn keep_values(before: [History], now: [History], held: Int) -> Bool {
  now.size == before.size and every at in 0..now.size {
    every step in 0..held { value_in(now, at, step) == value_in(before, at, step) }
  }
}

spec fn Cut.has_taps(self, own: SlabTaps, taps: [Tap], slab: Int) -> Bool {
  area = @window.area
  own.left == area.left + @columns().first
    and own.top == area.top + @first_row(slab)
    and own.is_for(taps, area.top + @top(slab), area.top + @top(slab + 1))
}

spec fn Cut.is_tapped(self, own: SlabTaps, taps: [Tap], slab: Int) -> Bool {
  @has_taps(own, taps, slab) and every at in own.first..own.end {
    has_values(
      own.histories,
      at - own.first,
      taps[at],
      @window.area,
      @window.as_grid(),
      0,
      0,
      @depth,
    )
  }
}

proof fn slab_is_tapped(
  cut: Cut,
  before: [u32],
  margins: Buffers,
  own: SlabTaps,
  taps: [Tap],
  slab: Size,
) {
  spec columns = cut.columns()
  spec (from, to) = (cut.start(slab), cut.start(slab + 1))

  require cut.top(slab) < cut.top(slab + 1),
    cut.is_swept(before, slab),
    cut.has_margins(margins, slab),
    to <= before.size
  require are_in_order(taps, cut.target),
    cut.has_taps(margins.taps, taps, slab),
    own.has_place_of(margins.taps)

  spec input = columns.as_grid(before[from..to], margins)
  spec ticks = margins.above.size / columns.count + (to - from) / columns.stride + cut.depth

  require not margins.taps.are_within(taps, input) or own.are_read(taps, input, cut.depth, ticks)

  claim cut.is_tapped(own, taps, slab)

  slab_is_part(cut, before, margins, slab)
  prove margins.taps.are_within(taps, input)
  area = cut.window.area
  prove every at in own.first..own.end {
    every step in 0..cut.depth {
      value_in(own.histories, at - own.first, step)
        == cut.window.as_grid().value(step + 1, taps[at].x - area.left, taps[at].y - area.top)
    }
  } by {
    model.parts_step_alike(
      input,
      cut.window.as_grid(),
      0,
      cut.source(slab),
      step + 1,
      taps[at].x - area.left,
      taps[at].y - area.top,
    )
  }
}

spec fn all_have_values(
  histories: [History],
  taps: [Tap],
  area: Rect,
  grid: Grid,
  done: Int,
  held: Int,
  count: Int,
) -> Bool {
  every at in 0..taps.size {
    has_values(histories, at, taps[at], area, grid, done, held, count)
  }
}

proof fn histories_add_up(
  start: Grid,
  before: Window,
  tile: Rect,
  taps: [Tap],
  earlier: [History],
  now: [History],
  step: Int,
  held: Size,
  depth: Side,
  steps_left: Int,
) {
  spec area = before.area

  require area.contains(tile), are_in_order(taps, tile), start.size == before.as_grid().size
  require step >= 0, 0 <= steps_left <= Int.max_value() - depth, now.size >= taps.size

  spec source = tile.grown(steps_left + depth, area)

  require before.follows(start, step, source), keep_values(earlier, now, held)
  require all_have_values(earlier, taps, area, start, step - held, 0, held)
  require all_have_values(now, taps, area, before.as_grid(), 0, held, depth)

  claim all_have_values(now, taps, area, start, step - held, 0, held + depth)

  prove every at in 0..taps.size {
    every taken in held..held + depth {
      value_in(now, at, taken)
        == start.value(step - held + taken + 1, taps[at].x - area.left, taps[at].y - area.top)
    }
  } by {
    near_cells_decide(
      start,
      before,
      step,
      source,
      taken - held + 1,
      taps[at].x - area.left,
      taps[at].y - area.top,
    )
  }
}

// Whether they're a cell's values after the step `done`, in any grid that the window is enough for.
spec fn Window.gives(self, tile: Rect, steps: Int, tap: Tap, done: Int, values: [u32]) -> Bool {
  every grid: Grid {
    if @is_enough(grid, tile, steps) {
      every at in 0..values.size { values[at] == grid.value(done + at + 1, tap.x, tap.y) }
    }
  }
}

proof fn tap_is_enough(window: Window, tile: Rect, steps: Int, tap: Tap, done: Int, values: [u32]) {
  spec area = window.area

  require tile.has(tap.x, tap.y), 0 <= done, done + values.size <= steps
  require every at in 0..values.size {
    values[at] == window.as_grid().value(done + at + 1, tap.x - area.left, tap.y - area.top)
  }

  claim window.gives(tile, steps, tap, done, values)

  prove every grid: Grid {
    every at in 0..values.size {
      if window.is_enough(grid, tile, steps) {
        values[at] == grid.value(done + at + 1, tap.x, tap.y)
      }
    }
  } by {
    if window.is_enough(grid, tile, steps) {
      model.parts_step_alike(window.as_grid(), grid, 0, area, done + at + 1, tap.x, tap.y)
    }
  }
}
