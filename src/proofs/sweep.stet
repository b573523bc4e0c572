// Why a sweep, which takes each block through several steps, gives what whole steps would.
part of stage

spec data Rows { above: List<Vector>, middle: List<Vector>, band: List<Vector> }

spec fn Stage.rows_with(self, band: Strips) -> Rows {
  Rows { above: @above.vectors, middle: @middle.vectors, band: band.vectors }
}

// What `Stage.sweep` is given.
spec data StageSweep { rows: Rows, stride: Int, height: Size, first: Size, end: Size, mask: u64 }

spec fn StageSweep.of(stage: Stage, band: Strips, first: Size, end: Size) -> StageSweep {
  StageSweep {
    rows: stage.rows_with(band),
    stride: band.stride(),
    height: band.shape.height,
    first,
    end,
    mask: share_masks[band.packing.fields],
  }
}

type Lane = Int where 0 <= it < lanes

// A word as it goes into a step, if each step took the whole band before the next began. The
// stage's rows for that step are rows -2 and -1.
spec fn StageSweep.word(self, step: Int, y: Int, x: Int, lane: Lane) -> u64 {
  decreases max(step - @first, 0)

  if y == -2 { return vector_at(@rows.above, @stride, step, x)[lane] }
  if y == -1 { return vector_at(@rows.middle, @stride, step, x)[lane] }
  if step <= @first { return vector_at(@rows.band, @stride, y, x)[lane] }
  words = Words {
    own: @word(step - 1, y - 1, x + 1, lane),
    north: @word(step - 1, y - 2, x + 1, lane),
    south: @word(step - 1, y, x + 1, lane),
    west: @word(step - 1, y - 1, x, lane),
    east: @word(step - 1, y - 1, x + 2, lane),
  }

  next_word(words, @mask)
}

spec fn StageSweep.has(self, vector: Vector, step: Int, y: Int, x: Int) -> Bool {
  every lane in 0..lanes { vector[lane] == @word(step, y, x, lane) }
}

// The band has taken every step, and the stage has the last two rows that went into each. A line
// starts with `length` vectors, and loses two at each step.
spec fn StageSweep.is_done(self, now: Rows, length: Int) -> Bool {
  (every y in 0..@height {
    every x in block..block + length - 2 * @end {
      @has(vector_at(now.band, @stride, y, x), @end, y, x)
    }
  })
    and every step: Size {
      every x in block..block + length - 2 * step {
        bottom = if @first <= step < @end { @height } else { 0 }
        @has(vector_at(now.above, @stride, step, x), step, bottom - 2, x)
          and @has(vector_at(now.middle, @stride, step, x), step, bottom - 1, x)
      }
    }
}

// The first vector that a step hasn't reached, when the step `next` is about to take its block.
spec fn frontier(step: Int, start: Int, next: Int) -> Int {
  block + start - 2 * step + if step < next { block } else { 0 }
}

spec fn StageSweep.is_under_way(self, now: Rows, start: Int, next: Int) -> Bool {
  @band_is_at(now.band, start, next)
    and @stage_is_at(now.above, -2, start, next)
    and @stage_is_at(now.middle, -1, start, next)
}

spec fn StageSweep.band_is_at(self, band: [Vector], start: Int, next: Int) -> Bool {
  every step in @first..@end + 1 {
    every y in 0..@height {
      every x in block..@stride {
        if (step == @first or x < frontier(step - 1, start, next))
            and (step == @end or x >= frontier(step, start, next)) {
          @has(vector_at(band, @stride, y, x), step, y, x)
        }
      }
    }
  }
}

// A stage's row `y` is replaced by the band's row `height + y`.
spec fn StageSweep.stage_is_at(self, kept: [Vector], y: Int, start: Int, next: Int) -> Bool {
  every step: Size {
    every x in block..@stride {
      is_new = @first <= step < @end and x < frontier(step, start, next)
      @has(vector_at(kept, @stride, step, x), step, if is_new { @height + y } else { y }, x)
    }
  }
}

proof fn block_moves_on(input: StageSweep, before: Rows, now: Rows, start: Int, step: Int) {
  spec x = frontier(step, start, step)
  spec at = step * input.stride + x

  require 0 <= input.first <= step < input.end, 0 <= x, x + reach <= input.stride, 2 <= input.height
  require at + reach <= before.above.size, at + reach <= before.middle.size

  spec column = Column {
    above: before.above[at..at + reach],
    middle: before.middle[at..at + reach],
    rows: before.band,
    x,
    stride: input.stride,
  }

  require input.is_under_way(before, start, step)
  require column.is_stepped(now.band, input.height, input.mask)
  require is_replaced(before.above, now.above, at, column.row(input.height - 2))
  require is_replaced(before.middle, now.middle, at, column.row(input.height - 1))

  claim input.is_under_way(now, start, step + 1)

  // The step before has got far enough, and this one hasn't touched the block yet.
  prove every y in -2..input.height {
    every i in 0..reach {
      if x + i >= block { input.has(column.row(y)[i], step, y, x + i) }
    }
  } by {
    vector_is_ready(input, before, start, step, y, x + i)
  }

  band_moves_on(input, column, now.band, start, step)

  // The stage keeps the block's last two rows.
  stage_moves_on(input, before.above, now.above, -2, column.row(input.height - 2), start, step)
  stage_moves_on(input, before.middle, now.middle, -1, column.row(input.height - 1), start, step)
}

proof fn vector_is_ready(input: StageSweep, rows: Rows, start: Int, step: Size, y: Int, x: Int) {
  require input.first <= step < input.end, -2 <= y < input.height, block <= x < input.stride
  require 0 <= x - frontier(step, start, step) < reach, input.is_under_way(rows, start, step)
  claim if y == -2 {
    input.has(vector_at(rows.above, input.stride, step, x), step, y, x)
  }

  claim if y == -1 {
    input.has(vector_at(rows.middle, input.stride, step, x), step, y, x)
  }

  claim if y >= 0 {
    input.has(vector_at(rows.band, input.stride, y, x), step, y, x)
  }
}

spec fn StageSweep.is_ready(self, column: Column, step: Int) -> Bool {
  every y in -2..@height {
    every i in 0..reach {
      if column.x + i >= block { @has(column.row(y)[i], step, y, column.x + i) }
    }
  }
}

proof fn band_moves_on(input: StageSweep, column: Column, now: [Vector], start: Int, step: Int) {
  require input.first <= step < input.end,
    column.x == frontier(step, start, step),
    column.stride == input.stride
  require input.band_is_at(column.rows, start, step), input.is_ready(column, step)
  require column.is_stepped(now, input.height, input.mask)
  claim input.band_is_at(now, start, step + 1)

  // Each new vector comes from its five neighbors.
  prove every y in 0..input.height {
    every x in block..input.stride {
      if column.x <= x < column.x + block {
        input.has(vector_at(now, input.stride, y, x), step + 1, y, x)
      } else {
        vector_at(now, input.stride, y, x) == vector_at(column.rows, input.stride, y, x)
      }
    }
  } by {
    i = x - column.x
    if 0 <= i < block {
      prove input.has(column.row(y - 1)[i + 1], step, y - 1, x + 1)
      prove input.has(column.row(y - 2)[i + 1], step, y - 2, x + 1)
      prove input.has(column.row(y)[i + 1], step, y, x + 1)
      prove input.has(column.row(y - 1)[i], step, y - 1, x)
      prove input.has(column.row(y - 1)[i + 2], step, y - 1, x + 2)
    }
  }
}

proof fn stage_moves_on(
  input: StageSweep,
  before: [Vector],
  now: [Vector],
  y: Int,
  row: [Vector],
  start: Int,
  step: Int,
) {
  spec x = frontier(step, start, step)

  require 0 <= input.first <= step < input.end, 0 <= x, x + reach <= input.stride
  require input.stage_is_at(before, y, start, step),
    is_replaced(before, now, step * input.stride + x, row)
  require every i in 0..block {
    if x + i >= block { input.has(row[i], step, input.height + y, x + i) }
  }

  claim input.stage_is_at(now, y, start, step + 1)

  // No other step's row is touched.
  prove every other: Size {
    every at in block..input.stride {
      vector_at(now, input.stride, other, at)
        == if other == step and x <= at < x + block {
          row[at - x]
        } else {
          vector_at(before, input.stride, other, at)
        }
    }
  }
}

spec fn is_replaced(before: [Vector], now: [Vector], at: Int, row: [Vector]) -> Bool {
  0 <= at
    and at + block <= before.size
    and block <= row.size
    and now == before[..at] + row[..block] + before[at + block..]
}
