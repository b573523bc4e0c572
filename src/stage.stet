// A stage takes bands of packed rows in order, from top to bottom, and advances each by a few
// steps.
//
// A step turns three rows into the middle one's next values, and three cells of a line into one. So
// a band comes out one row higher for each step, and its lines start one cell further to the right.
// Nothing is computed twice, since a stage keeps each step's last two rows for the next band.
import cpu/simd512
import ./model { Grid }
import ./packing { Packing, field_of, lanes }
import ./rule
import ./strips { Strips, StripsShape, Vector, block, vector_at }

part proofs/stage, proofs/sweep, proofs/advance, proofs/traces

// A deeper stage would spend more on its rows' overhang than it saves in trips to memory.
pub const max_stage_steps = 16

// The rows from `top` up to `bottom` are stepped as if they were the whole grid. A band may reach
// past them, and its rows there have no meaning.
pub data Edges { top: Int, bottom: Int }

// What a band should hold: the plain calculation's lines at a step, from the grid's row `top` on.
pub spec data Frame { grid: Grid, step: Int, top: Int, margin: Int }

pub spec fn Frame.has_row(self, y: Int) -> Bool { 0 <= @top + y < @grid.size.height }
pub spec fn Frame.line(self, y: Int) -> [Int] { @grid.line(@step, @top + y, @margin) }

pub spec fn Frame.is_in(self, band: Strips, overhang: Int) -> Bool {
  every y in 0..band.shape.height {
    if @has_row(y) { band.holds(y, @line(y), overhang) }
  }
}

pub spec fn Frame.after(self, steps: Int) -> Frame {
  Frame { grid: @grid, step: @step + steps, top: @top - steps, margin: @margin - steps }
}

// Its lines fit the band, and have a cell of their mirror images for each of these steps.
pub spec fn Frame.allows(self, steps: Int, band: Strips) -> Bool {
  @step >= 0
    and steps <= @margin <= @grid.size.width
    and @grid.size.width + 2 * @margin <= band.shape.cell_count
}

// Follows one cell through a stage, and keeps its value after each step that has it in the band.
//
// It's in the row `row` as the band comes in, and in the line's vector `x` as it goes out. Before
// that, it's further along the same strip, perhaps in the overhang.
pub data Trace { row: Int, x: Size, lane: Lane, field: Size, values: [u32; max_stage_steps] }

// `cell` is its place in the line as the band goes out.
pub fn Trace.new(band: Strips, row: Int, cell: Size) -> Trace {
  require cell < band.shape.cell_count
  claim result.row == row and result.is_in_line(band) and result.cell(band) == cell

  strip = cell / band.length()
  Trace {
    row,
    x: cell % band.length(),
    lane: strip % lanes,
    field: strip / lanes,
    values: [0; max_stage_steps],
  }
}

// Of a stage's `steps`, the first that leaves the cell in a band, and the one after the last.
pub fn Trace.steps_in(self, height: Size, steps: Size) -> (Int, Int) {
  claim every step in 0..steps { (result.0 <= step < result.1) == @is_in_band(step, height) }

  (max(-1 - @row, 0), min(height - 1 - @row, steps))
}

pub spec fn Trace.is_in_line(self, band: Strips) -> Bool {
  @x < band.length() and @field < band.packing.fields
}

pub spec fn Trace.cell(self, band: Strips) -> Int { (@field * lanes + @lane) * band.length() + @x }

// The grid's column that a trace follows through a stage of this many steps.
pub spec fn Frame.column_of(self, traced: Trace, band: Strips, steps: Int) -> Int {
  traced.cell(band) - (@margin - steps)
}

pub spec fn Frame.has_cell_of(self, traced: Trace, band: Strips, steps: Int) -> Bool {
  traced.is_in_line(band) and @grid.has(@column_of(traced, band, steps), @top + traced.row)
}

// Whether the traces have the plain calculation's values after each of the first `done` steps.
pub spec fn Frame.is_traced(self, traces: [Trace], band: Strips, steps: Int, done: Int) -> Bool {
  every i in 0..traces.size {
    every step in 0..min(done, max_stage_steps) {
      traced = traces[i]
      if @has_cell_of(traced, band, steps) and traced.is_in_band(step, band.shape.height) {
        traced.values[step]
          == @grid.value(@step + step + 1, @column_of(traced, band, steps), @top + traced.row)
      }
    }
  }
}

// Each has a row for each step.
pub type Stage { above: Strips, middle: Strips }

// The shape of rows that can take this many steps in one stage.
pub fn shape_for(cell_count: Size, most_steps: Size, height: Size) -> StripsShape {
  StripsShape { cell_count, overhang: 2 * most_steps, height }
}

pub fn Stage.new(band: Strips, steps: Size) -> Stage {
  require 2 * steps <= band.shape.overhang

  shape = StripsShape { ..band.shape, height: steps }
  Stage { above: Strips(shape, band.packing), middle: Strips(shape, band.packing) }
}

// Gives up the rows that it holds, for a new pass whose first band has this packing.
pub fn Stage.reuse(edit self, packed: Packing) {
  @above.reuse(packed)
  @middle.reuse(packed)
}

pub fn Stage.steps(self) -> Size { @middle.shape.height }

// Whether each step has the two rows that come before a band's. That's always so at the grid's top.
pub spec fn Stage.is_ready_for(self, frame: Frame) -> Bool {
  every step in 0..@steps() { @keeps_rows(step, frame.after(step), 0) }
}

// Whether a call of `advance` is given this frame's rows, in their turn.
pub spec fn Stage.is_given(self, frame: Frame, band: Strips, top: Int, edges: Edges) -> Bool {
  frame.top == top - edges.top
    and frame.grid.size.height == edges.bottom - edges.top
    and frame.allows(@steps(), band)
    and frame.is_in(band, 0)
    and @is_ready_for(frame)
}

// `top` is the band's first row as it comes in. Its packing can't be narrower than the last band's.
pub fn Stage.advance(edit self, edit band: Strips, top: Int, edges: Edges, edit traces: [Trace]) {
  require band.shape.height >= 2, 0 < 2 * @steps() <= band.shape.overhang, edges.top < edges.bottom
  require @above.shape == @middle.shape, @middle.shape.has_lines_of(band.shape)
  require @steps() <= max_stage_steps

  // The plain calculation's rows come out, and the stage is then ready for the next band.
  claim every frame: Frame {
    if (old self).is_given(frame, old band, top, edges) {
      frame.after(@steps()).is_in(band, 0)
        and @is_ready_for(Frame { ..frame, top: frame.top + band.shape.height })
    }
  }

  // Each trace gets the plain calculation's values of its cell.
  claim are_same_cells(old traces, traces)
  claim every frame: Frame {
    if (old self).is_given(frame, old band, top, edges) {
      frame.is_traced(traces, old band, @steps(), @steps())
    }
  }

  (bottom, last_top) = (top + band.shape.height, top - @steps() + 1)
  if bottom <= edges.top or last_top > edges.bottom { return }

  @above.widen(band.packing)
  @middle.widen(band.packing)
  band.extend()
  spec given = Given { stage: old self, band: old band, top, edges }
  proof widening_keeps_frames(given, self, band)
  if edges.top < last_top and bottom <= edges.bottom {
    spec before = (self, band)
    @sweep(edit band, 0, @steps(), edit traces)
    proof sweep_takes_all_steps(given, before.0, before.1, self, band)
    proof sweep_traces_all_steps(given, before.0, before.1, old traces, traces)
  } else {
    for step in 0..@steps() {
      // The band has the plain calculation's rows after this many steps, and the traces its values.
      invariant given.is_at(self, band, step)
      invariant given.has_traced(traces, step) and are_same_cells(old traces, traces)

      spec before = (self, band, traces)
      @mirror_edges(edit band, step, top - step, edges)
      spec mirrored = (self, band)
      @sweep(edit band, step, step + 1, edit traces)
      proof sweep_takes_one_step(
        given, before.0, before.1, mirrored.0, mirrored.1, self, band, step,
      )
      proof sweep_traces_one_step(
        given, before.0, before.1, mirrored.0, mirrored.1, step, before.2, traces,
      )
    }
  }

  proof all_steps_are_taken(given, self, band)
  proof all_steps_are_traced(given, traces)
}

// Makes the first and last rows stand in for their own missing neighbors.
fn Stage.mirror_edges(edit self, edit band: Strips, step: Size, top: Int, edges: Edges) {
  proved require @suits(band), edges.top < edges.bottom
  claim has_mirrored(old self, old band, self, band, step, edges.top - top, edges.bottom - top)

  (first, past_last) = (edges.top - top, edges.bottom - top)
  stride = band.stride()
  if first == 0 {
    @middle.row(step).copy_from(band.row(0))
  } else if 0 < first < band.shape.height {
    band.vectors.copy_items(first * stride, (first - 1) * stride, stride)
  }

  if past_last == 0 {
    band.row(0).copy_from(@middle.row(step))
  } else if 0 < past_last < band.shape.height {
    band.vectors.copy_items((past_last - 1) * stride, past_last * stride, stride)
  }
}

// A block of vectors and the two that follow it.
const reach = block + 2

// Takes a block of columns through all of these steps while it's in the fastest cache. Each step
// works two vectors to the left of the one before, where that one's results are ready.
simd fn Stage.sweep(
  edit self,
  edit band: Strips,
  first_step: Size,
  end_step: Size,
  edit traces: [Trace],
) {
  require band.shape.height >= 2,
    2 * @steps() <= band.shape.overhang,
    first_step < end_step <= @steps()

  spec input = StageSweep.of(old self, old band, first_step, end_step)
  claim input.is_done(@rows_with(band), band.length() + 2 * @steps())

  spec tracing = tracing_of(old self, old band, first_step, end_step, old traces)
  claim tracing.is_done(traces, band.length())

  simd512.enable()
  (stride, height, mask) = (band.stride(), band.shape.height, share_masks[band.packing.fields])
  for column in 0..(band.length() + 2 * @steps()).ceil_div(block) {
    invariant input.is_under_way(@rows_with(band), column * block, first_step)
    invariant tracing.is_under_way(traces, column * block, first_step)

    start = column * block
    for step in first_step..min(end_step, (start + block) / 2) {
      invariant input.is_under_way(@rows_with(band), start, step)
      invariant tracing.is_under_way(traces, start, step)

      x = block + start - 2 * step
      at = step * stride + x
      for i in 0..block {
        @above.vectors.prefetch(at + reach + i)
        @middle.vectors.prefetch(at + reach + i)
      }

      spec before = @rows_with(band)
      edit above = @above.vectors[at..][..reach]
      edit middle = @middle.vectors[at..][..reach]
      step_block(edit band.vectors, x, stride, height, edit above, edit middle, mask)
      proof block_moves_on(input, before, @rows_with(band), start, step)

      spec earlier = traces
      if not traces.is_empty() { take_values(band, x, step, @steps(), edit traces) }
      proof traces_move_on(tracing, band, earlier, traces, start, step)
    }
  }
}

// Reads the traced cells that are in the block at the vector `x`, which has just taken a step.
fn take_values(band: Strips, x: Size, step: Size, steps: Size, edit traces: [Trace]) {
  claim are_taken(band, x, step, steps, old traces, traces)

  for edit traced in traces {
    (at, y) = (block + traced.x + steps - 1 - step, traced.row + step + 1)
    if x <= at < x + block and 0 <= y < band.shape.height {
      word = band.vectors[y * band.stride() + at][traced.lane]
      traced.values[step] = band.packing.read(word, traced.field)
    }
  }
}

// Steps the block at the vector `x` of each row, in place.
inline fn step_block(
  edit rows: [Vector],
  x: Size,
  stride: Size,
  height: Size,
  edit above: [Vector],
  edit middle: [Vector],
  mask: u64,
) {
  require above.size == reach, middle.size == reach
  proved require x + reach <= stride, 2 <= height
  spec input = Column { above: old above, middle: old middle, rows: old rows, x, stride }
  claim input.is_stepped(rows, height, mask)
  claim above == input.row(height - 2)[..block] + (old above)[block..]
  claim middle == input.row(height - 1)[..block] + (old middle)[block..]

  var (shares, partial) = begin_block(above, middle, mask)
  next_above = rows[(height - 2) * stride + x..][..block]
  for i in 0..block { above[i] = next_above[i] }
  next_middle = rows[(height - 1) * stride + x..][..block]
  for i in 0..block { middle[i] = next_middle[i] }

  var at = x
  for y in 0..height {
    invariant at == y * stride + x and rows.size == input.rows.size
    invariant input.is_stepped(rows, y, mask)
    invariant are_shares(shares, input.row(y - 1), mask)
    invariant are_partial(partial, input.row(y - 2), input.row(y - 1), mask)

    step_row(
      edit rows[at..][..reach],
      edit shares,
      edit partial,
      mask,
      proof_only(input.row(y - 2)),
      proof_only(input.row(y - 1)),
    )
    at += stride
  }
}

// For the last row that was read, returns its shares, and its next values without the east and
// south ones.
inline fn begin_block(
  above: [Vector],
  middle: [Vector],
  mask: u64,
) -> ([Vector; reach], [Vector; block]) {
  require above.size == reach, middle.size == reach
  claim are_shares(result.0, middle, mask) and are_partial(result.1, above, middle, mask)

  var shares = [[u64(0); lanes]; reach], partial = [[u64(0); lanes]; block]
  for i in 0..reach { shares[i] = share(middle[i], mask) }
  for i in 0..block {
    north_and_west = sum(share(above[i + 1], mask), shares[i])
    partial[i] = sum(kept(middle[i + 1], shares[i + 1]), north_and_west)
  }

  (shares, partial)
}

// Replaces the first block of a row with the next values of the row above it, which was `middle`.
//
// A cell's east and south neighbors are also the north and west ones of the cell that's diagonally
// below it, so their shares are added once for both.
inline fn step_row(
  edit row: [Vector],
  edit shares: [Vector; reach],
  edit partial: [Vector; block],
  mask: u64,
  above: ProofOnly<List<Vector>>,
  middle: ProofOnly<List<Vector>>,
) {
  require row.size == reach
  proved require are_shares(shares, middle, mask) and are_partial(partial, above, middle, mask)
  claim are_shares(shares, old row, mask) and are_partial(partial, middle, old row, mask)
  claim every i in 0..reach {
    if i < block {
      is_next(row[i], above, middle, old row, i, mask)
    } else {
      row[i] == (old row)[i]
    }
  }

  var north_and_west = sum(shares[1], share(row[0], mask))
  for i in 0..block {
    own = row[i + 1]
    shares[i + 1] = share(own, mask)
    east_and_south = sum(shares[i + 2], shares[i + 1])
    row[i] = sum(partial[i], east_and_south)
    partial[i] = sum(kept(own, shares[i + 1]), north_and_west)
    north_and_west = east_and_south
  }

  shares[block + 1] = share(row[block + 1], mask)
}

// For each number of fields in a word, all but the top three bits of each field.
const share_masks = all_share_masks()

fn all_share_masks() -> [u64; 17] {
  var masks = [u64(0); 17]
  for fields in 2..=16 {
    bits = 64 / fields
    for field in 0..fields {
      masks[fields] |= ((u64(1) << (bits - 3)) - 1) << (field * bits)
    }
  }

  masks
}

// The wrapping operators below never wrap. `fields_follow_the_rule` proves that a word's fields
// come out exactly as they would apart, which the compiler can't tell from a mask in a variable.

inline fn word_share(own: u64, mask: u64) -> u64 { (own >> 3) & mask }
inline fn word_kept(own: u64, eighths: u64) -> u64 { own -% (eighths <<% 2) }

inline fn share(own: Vector, mask: u64) -> Vector {
  claim every lane in 0..lanes { result[lane] == word_share(own[lane], mask) }

  var eighths = [u64(0); lanes]
  for lane in 0..lanes { eighths[lane] = word_share(own[lane], mask) }
  eighths
}

inline fn kept(own: Vector, eighths: Vector) -> Vector {
  claim every lane in 0..lanes { result[lane] == word_kept(own[lane], eighths[lane]) }

  var rest = [u64(0); lanes]
  for lane in 0..lanes { rest[lane] = word_kept(own[lane], eighths[lane]) }
  rest
}

inline fn sum(a: Vector, b: Vector) -> Vector {
  claim every lane in 0..lanes { result[lane] == a[lane] +% b[lane] }

  var total = [u64(0); lanes]
  for lane in 0..lanes { total[lane] = a[lane] +% b[lane] }
  total
}
