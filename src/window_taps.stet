// Reads single cells at each step of a sweep, from the rows that are on their way through it.
part of window

// A tap's values after each of a few steps.
type History = [u32; max_depth]

// Whether they're all in the area, from top to bottom.
fn are_taps_of(taps: [Tap], area: Rect) -> Bool {
  claim result == are_in_order(taps, area)

  taps.all(tap => area.left <= tap.x < area.right and area.top <= tap.y < area.bottom)
    and taps.map(tap => tap.y).is_sorted()
}

// Cuts a pass into stretches of steps, and chooses the taps that each follows, so that a tap costs
// nothing until it's nearly due. A stretch is a whole number of sweeps, and fits in a history.
type Schedule {
  sweep_steps: Side,
  longest_stretch: Side,
  next_due: List<Int>,  // each tap's `due_after`, which is too slow to work out at every choice
  followed: List<Tap> = [],
  followed_until: Int = 0,  // the step at which to choose again
}

fn Schedule.new(taps: [Tap], sweep_steps: Side) -> Schedule {
  Schedule {
    sweep_steps,
    longest_stretch: max_depth / sweep_steps * sweep_steps,
    next_due: taps.map(tap => tap.first_due),
  }
}

// Returns the number of steps in it.
inline fn Schedule.begin_stretch(edit self, taps: [Tap], steps_done: Int) -> Side {
  if steps_done >= @followed_until { @choose(taps, steps_done) }
  min(@followed_until - steps_done, @longest_stretch)
}

// Follows the taps that are due within a history's reach. A frequent tap is due within any such
// reach, and a rare one needn't be followed once it has been read.
fn Schedule.choose(edit self, taps: [Tap], steps_done: Int) {
  claim @followed.size <= taps.size
  claim every area: Rect {
    if are_in_order(taps, area) { are_in_order(@followed, area) }
  }

  @followed.clear()
  var has_frequent = false, has_rare = false
  var last_rare_due = steps_done, first_other_due = Int.max_value()
  reach = steps_done + max_depth
  for at, edit next_due in @next_due {
    if next_due <= steps_done { next_due = taps[at].due_after(steps_done) }
    if next_due > reach {
      first_other_due = min(first_other_due, next_due)
      continue
    }

    @followed.push(taps[at])
    if taps[at].interval <= max_depth {
      has_frequent = true
    } else {
      (has_rare, last_rare_due) = (true, max(last_rare_due, next_due))
    }
  }

  // Frequent taps are cheapest in the longest stretches. With no rare tap to drop, the choice holds
  // until just before another is due.
  unit = if has_frequent { @longest_stretch } else { @sweep_steps }
  steps = if has_rare {
    min((last_rare_due - steps_done).round_up(unit), @longest_stretch)
  } else {
    (first_other_due - steps_done - 1) / unit * unit
  }

  @followed_until = steps_done + steps
}

// The number of taps that are above a row.
fn count_above(taps: [Tap], row: Int) -> Size {
  proved require are_sorted(taps)
  claim result <= taps.size and every at in 0..taps.size { (at < result) == (taps[at].y < row) }

  taps.partition_point(tap => tap.y < row)
}

// A slab has the taps from `first` up to `end`. The rows that it sweeps start at `left` and `top`.
type SlabTaps {
  left: Coordinate = 0,
  top: Coordinate = 0,
  first: Size = 0,
  end: Size = 0,
  finished: Size = 0,  // The taps before this one have taken every step.
  histories: List<History> = [],
}

inline fn SlabTaps.begin(
  edit self,
  taps: [Tap],
  left: Coordinate,
  top: Coordinate,
  rows: (Int, Int),
) {
  proved require are_sorted(taps), rows.0 <= rows.1
  claim @left == left and @top == top and @is_for(taps, rows.0, rows.1)

  (@left, @top) = (left, top)
  (@first, @end) = (0, 0)
  if taps.is_empty() { return }

  (@first, @end) = (count_above(taps, rows.0), count_above(taps, rows.1))
  @histories.grow_to(@end - @first, [0; max_depth])
}

// At a tick, each level has just been given the row that's as far behind as the steps that it has
// taken, and `row` has taken them all. For the proof, they're the rows of `grid`.
inline fn SlabTaps.read(
  edit self,
  taps: [Tap],
  levels: [Level],
  row: [u32],
  tick: Size,
  depth: Side,
  grid: ProofOnly<Grid>,
) {
  proved require are_sorted(taps)
  proved require are_fed(levels, grid, depth, tick, depth), depth <= max_depth
  proved require if 0 <= tick - depth < grid.size.height { is_row(row, grid, depth, tick - depth) }
  spec is_ready = (old self).are_within(taps, grid) and (old self).are_read(taps, grid, depth, tick)
  claim @has_place_of(old self) and (not is_ready or @are_read(taps, grid, depth, tick + 1))

  for at in @finished..@end {
    invariant not is_ready or every other in @first..@end {
      next_tick = if other < at { tick + 1 } else { tick }
      @has_read(taps, other, grid, depth, next_tick)
        and (other < @finished) == (taps[other].y - @top + depth < next_tick)
    }

    (x, taken) = (taps[at].x - @left, tick - (taps[at].y - @top))
    if taken < 1 { break }

    @histories[at - @first][taken - 1] = if taken < depth {
      levels[taken].middle[x]
    } else {
      row[x]
    }

    if taken == depth { @finished = at + 1 }
  }
}

// Adds a sweep's values to the `held` that each of the slab's taps has.
fn SlabTaps.copy_to(self, edit histories: [History], held: Size, depth: Side) {
  require @first <= @end <= histories.size, @end - @first <= @histories.size
  require held + depth <= max_depth
  claim @are_copied(old histories, histories, held, depth, @first)

  for step in 0..depth {
    for at in @first..@end { histories[at][held + step] = @histories[at - @first][step] }
  }
}

// It's only here so that a claim can name the calls of `record`.
inline fn record_history<E>(
  tap: Tap,
  steps_done: Int,
  values: [u32],
  record: fn(Size, Int, [u32]) fails E,
) {
  record(tap.probe, steps_done, values)
}
