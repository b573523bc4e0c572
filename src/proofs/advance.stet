// Why a stage turns a band of the plain calculation's rows into its rows a few steps later.
part of stage

// The stage has taken its first `done` steps on the band. Each step leaves two vectors less of the
// overhang.
spec fn Stage.has_taken(self, band: Strips, frame: Frame, done: Int) -> Bool {
  frame.after(done).is_in(band, 2 * (@steps() - done)) and every step in 0..@steps() {
    @keeps_rows(step, frame.after(step), if step < done { band.shape.height } else { 0 })
  }
}

// The step has the two rows above the frame's row `y`, if it's going to need them.
spec fn Stage.keeps_rows(self, step: Int, frame: Frame, y: Int) -> Bool {
  overhang = 2 * (@steps() - step)
  not frame.has_row(y - 1)
    or (@above.holds(step, frame.line(y - 2), overhang)
      and @middle.holds(step, frame.line(y - 1), overhang))
}

// Whether a step reads the row `y` for one of the grid's rows. It may be just outside the grid.
spec fn Frame.needs_row(self, y: Int, height: Int) -> Bool {
  (y >= -1 and @has_row(y)) or (y >= 0 and @has_row(y - 1)) or (y + 1 < height and @has_row(y + 1))
}

// The step has those rows too.
spec fn Stage.is_mirrored(self, band: Strips, frame: Frame, step: Int) -> Bool {
  (now, height, overhang) = (frame.after(step), band.shape.height, 2 * (@steps() - step))
  (not now.needs_row(-1, height) or @middle.holds(step, now.line(-1), overhang))
    and every y in 0..height {
      if now.needs_row(y, height) { band.holds(y, now.line(y), overhang) }
    }
}

spec fn Stage.suits(self, band: Strips) -> Bool {
  @above.shape == @middle.shape
    and @middle.shape.has_lines_of(band.shape)
    and @above.packing == band.packing
    and @middle.packing == band.packing
    and band.shape.height >= 2
    and 0 < 2 * @steps() <= band.shape.overhang
}

spec fn StageSweep.holds(
  self,
  band: Strips,
  step: Int,
  y: Int,
  cells: [Int],
  overhang: Int,
) -> Bool {
  every x in block..block + band.length() + overhang {
    every lane in 0..lanes {
      every field in 0..band.packing.fields {
        index = (field * lanes + lane) * band.length() + x - block
        if 0 <= index < cells.size {
          band.packing.value(@word(step, y, x, lane), field) == cells[index]
        }
      }
    }
  }
}

proof fn values_follow_the_rule(words: Words, packed: Packing, field: Int) {
  require 0 <= field < packed.fields
  claim packed.value(next_word(words, share_masks[packed.fields]), field) == model.spread(
    packed.value(words.own, field),
    packed.value(words.north, field),
    packed.value(words.south, field),
    packed.value(words.west, field),
    packed.value(words.east, field),
  )

  fields_follow_the_rule(words.own, words.north, words.south, words.west, words.east)
  prove follows_rule(words, packed.fields, field)
}

proof fn row_is_stepped(
  input: StageSweep,
  band: Strips,
  step: Int,
  y: Size,
  next: [Int],
  above: [Int],
  middle: [Int],
  below: [Int],
  overhang: Int,
) {
  require step >= input.first, input.mask == share_masks[band.packing.fields]
  require model.is_next_line(next, above, middle, below)
  require input.holds(band, step, y - 2, above, overhang),
    input.holds(band, step, y - 1, middle, overhang),
    input.holds(band, step, y, below, overhang)
  claim input.holds(band, step + 1, y, next, overhang - 2)

  prove every x in block..block + band.length() + overhang - 2 {
    every lane in 0..lanes {
      every field in 0..band.packing.fields {
        index = (field * lanes + lane) * band.length() + x - block
        if 0 <= index < next.size {
          band.packing.value(input.word(step + 1, y, x, lane), field) == next[index]
        }
      }
    }
  } by {
    words = Words {
      own: input.word(step, y - 1, x + 1, lane),
      north: input.word(step, y - 2, x + 1, lane),
      south: input.word(step, y, x + 1, lane),
      west: input.word(step, y - 1, x, lane),
      east: input.word(step, y - 1, x + 2, lane),
    }

    values_follow_the_rule(words, band.packing, field)
  }
}

// A sweep may take several steps only where none of them is at an edge.
spec fn Stage.can_sweep(self, band: Strips, frame: Frame, first: Int, end: Int) -> Bool {
  0 <= first < end <= @steps()
    and @suits(band)
    and frame.allows(@steps(), band)
    and @has_taken(band, frame, first)
    and @is_mirrored(band, frame, first)
    and (end == first + 1
      or (frame.after(end - 1).has_row(-1) and frame.after(first).has_row(band.shape.height - 1)))
}

// Every row that goes into a step is the plain calculation's, and so is each that comes out.
proof fn words_are_plain(
  stage: Stage,
  band: Strips,
  frame: Frame,
  first: Size,
  end: Size,
  step: Int,
  y: Int,
) {
  require stage.can_sweep(band, frame, first, end),
    first <= step <= end,
    -2 <= y < band.shape.height
  require if step < end {
    frame.after(step).needs_row(y, band.shape.height)
  } else {
    y >= 0 and frame.after(step).has_row(y)
  }

  decreases step

  spec input = StageSweep.of(stage, band, first, end)
  claim input.holds(band, step, y, frame.after(step).line(y), 2 * (stage.steps() - step))

  overhang = 2 * (stage.steps() - step)
  if y < 0 {
    if y == -2 {
      prove stage.above.holds(step, frame.after(step).line(y), overhang)
    } else {
      prove stage.middle.holds(step, frame.after(step).line(y), overhang)
    }
  } else if step == first {
    prove band.holds(y, frame.after(step).line(y), overhang)
  } else {
    last = frame.after(step - 1)
    words_are_plain(stage, band, frame, first, end, step - 1, y - 2)
    words_are_plain(stage, band, frame, first, end, step - 1, y - 1)
    words_are_plain(stage, band, frame, first, end, step - 1, y)
    model.lines_step_alike(frame.grid, last.step, last.top + y - 1, last.margin)
    row_is_stepped(
      input,
      band,
      step - 1,
      y,
      frame.after(step).line(y),
      last.line(y - 2),
      last.line(y - 1),
      last.line(y),
      overhang + 2,
    )
  }
}

proof fn words_are_held(
  input: StageSweep,
  band: Strips,
  rows: Strips,
  place: Int,
  step: Int,
  y: Int,
  cells: [Int],
  overhang: Int,
) {
  require rows.packing == band.packing,
    rows.shape.cell_count == band.shape.cell_count,
    cells.size <= rows.shape.cell_count
  require input.holds(band, step, y, cells, overhang)
  require every x in block..block + band.length() + overhang {
    input.has(vector_at(rows.vectors, rows.stride(), place, x), step, y, x)
  }

  claim rows.holds(place, cells, overhang)
}

proof fn sweep_takes_steps(
  stage: Stage,
  band: Strips,
  new_stage: Stage,
  new_band: Strips,
  frame: Frame,
  first: Size,
  end: Size,
) {
  spec input = StageSweep.of(stage, band, first, end)

  require stage.can_sweep(band, frame, first, end),
    new_stage.suits(new_band),
    new_stage.steps() == stage.steps()
  require new_band.shape == band.shape, new_band.packing == band.packing
  require input.is_done(new_stage.rows_with(new_band), band.length() + 2 * stage.steps())

  claim new_stage.has_taken(new_band, frame, end)

  height = band.shape.height
  prove every y in 0..height {
    if frame.after(end).has_row(y) {
      new_band.holds(y, frame.after(end).line(y), 2 * (stage.steps() - end))
    }
  } by {
    words_are_plain(stage, band, frame, first, end, end, y)
  }

  prove every step in 0..stage.steps() {
    new_stage.keeps_rows(step, frame.after(step), if step < end { height } else { 0 })
  } by {
    (now, overhang) = (frame.after(step), 2 * (stage.steps() - step))
    y = if step < end { height } else { 0 }
    if now.has_row(y - 1) {
      if first <= step < end {
        words_are_plain(stage, band, frame, first, end, step, y - 2)
        words_are_plain(stage, band, frame, first, end, step, y - 1)
        words_are_held(input, band, new_stage.above, step, step, y - 2, now.line(y - 2), overhang)
        words_are_held(input, band, new_stage.middle, step, step, y - 1, now.line(y - 1), overhang)
      } else {
        prove stage.keeps_rows(step, now, y)
        prove input.holds(band, step, -2, now.line(y - 2), overhang)
        prove input.holds(band, step, -1, now.line(y - 1), overhang)
        words_are_held(input, band, new_stage.above, step, step, -2, now.line(y - 2), overhang)
        words_are_held(input, band, new_stage.middle, step, step, -1, now.line(y - 1), overhang)
      }
    }
  }
}

// What `Stage.advance` is given.
spec data Given { stage: Stage, band: Strips, top: Int, edges: Edges }

spec fn Given.has(self, frame: Frame) -> Bool {
  opaque
  @stage.is_given(frame, @band, @top, @edges)
}

spec fn Given.suits(self, stage: Stage, band: Strips) -> Bool {
  stage.suits(band)
    and stage.steps() == @stage.steps()
    and band.shape == @band.shape
    and band.packing == @band.packing
}

spec fn Given.is_at(self, stage: Stage, band: Strips, done: Int) -> Bool {
  @suits(stage, band) and every frame: Frame {
    if @has(frame) { stage.has_taken(band, frame, done) }
  }
}

spec fn is_widened(earlier: Strips, rows: Strips) -> Bool {
  rows.shape == earlier.shape
    and if rows.packing == earlier.packing {
      rows.vectors == earlier.vectors
    } else {
      rows.keeps_lines_of(earlier, rows.shape.overhang)
    }
}

proof fn line_is_kept(earlier: Strips, rows: Strips, y: Int, cells: [Int], overhang: Int) {
  require is_widened(earlier, rows),
    0 <= y < rows.shape.height,
    0 <= overhang <= rows.shape.overhang
  require earlier.holds(y, cells, overhang), every cell in cells { 0 <= cell <= u32.max_value() }
  claim rows.holds(y, cells, overhang)
}

proof fn widening_keeps_frames(given: Given, stage: Stage, band: Strips) {
  require given.suits(stage, band), band.keeps_lines_of(given.band, band.shape.overhang)
  require is_widened(given.stage.above, stage.above), is_widened(given.stage.middle, stage.middle)
  claim given.is_at(stage, band, 0)

  prove every frame: Frame {
    if given.has(frame) { stage.has_taken(band, frame, 0) }
  } by {
    prove every y in 0..band.shape.height {
      if frame.has_row(y) { band.holds(y, frame.line(y), 2 * stage.steps()) }
    } by {
      prove given.band.holds(y, frame.line(y), 0)
      prove band.holds(y, frame.line(y), band.shape.overhang)
    }

    prove every step in 0..stage.steps() { stage.keeps_rows(step, frame.after(step), 0) } by {
      (now, overhang) = (frame.after(step), 2 * (stage.steps() - step))
      if now.has_row(-1) {
        line_is_kept(given.stage.above, stage.above, step, now.line(-2), overhang)
        line_is_kept(given.stage.middle, stage.middle, step, now.line(-1), overhang)
      }
    }
  }
}

spec fn is_swept(
  stage: Stage,
  band: Strips,
  new_stage: Stage,
  new_band: Strips,
  first: Size,
  end: Size,
) -> Bool {
  StageSweep.of(stage, band, first, end)
    .is_done(new_stage.rows_with(new_band), band.length() + 2 * stage.steps())
}

proof fn sweep_takes_all_steps(
  given: Given,
  stage: Stage,
  band: Strips,
  new_stage: Stage,
  new_band: Strips,
) {
  require given.is_at(stage, band, 0), given.suits(new_stage, new_band)
  require given.edges.top + stage.steps() <= given.top,
    given.top + band.shape.height <= given.edges.bottom
  require is_swept(stage, band, new_stage, new_band, 0, stage.steps())
  claim given.is_at(new_stage, new_band, stage.steps())

  prove every frame: Frame {
    if given.has(frame) { new_stage.has_taken(new_band, frame, stage.steps()) }
  } by {
    sweep_takes_steps(stage, band, new_stage, new_band, frame, 0, stage.steps())
  }
}

spec fn is_copy(rows: Strips, y: Int, source: Strips, source_y: Int) -> Bool {
  every x in 0..rows.stride() {
    vector_at(rows.vectors, rows.stride(), y, x)
      == vector_at(source.vectors, rows.stride(), source_y, x)
  }
}

// `first` and `past_last` are the grid's edges, as rows of the band.
spec fn has_mirrored(
  stage: Stage,
  band: Strips,
  new_stage: Stage,
  new_band: Strips,
  step: Int,
  first: Int,
  past_last: Int,
) -> Bool {
  height = band.shape.height
  new_stage.above.vectors == stage.above.vectors
    and (every y in 0..stage.steps() {
      if y == step and first == 0 {
        is_copy(new_stage.middle, y, band, 0)
      } else {
        is_copy(new_stage.middle, y, stage.middle, y)
      }
    })
    and every y in 0..height {
      if y == past_last == 0 {
        is_copy(new_band, y, stage.middle, step)
      } else {
        is_copy(
          new_band,
          y,
          band,
          if y == past_last { y - 1 } else if y + 1 == first < height { y + 1 } else { y },
        )
      }
    }
}

proof fn copy_holds(
  rows: Strips,
  y: Int,
  source: Strips,
  source_y: Int,
  cells: [Int],
  overhang: Int,
) {
  require is_copy(rows, y, source, source_y),
    source.holds(source_y, cells, overhang),
    overhang <= rows.shape.overhang
  require rows.packing == source.packing, rows.shape.has_lines_of(source.shape)
  claim rows.holds(y, cells, overhang)
}

proof fn edges_are_mirrored(
  stage: Stage,
  band: Strips,
  new_stage: Stage,
  new_band: Strips,
  frame: Frame,
  step: Int,
) {
  spec now = frame.after(step)
  spec height = frame.grid.size.height

  require stage.suits(band),
    new_stage.suits(new_band),
    new_stage.steps() == stage.steps(),
    new_band.shape == band.shape,
    new_band.packing == band.packing
  require 0 <= step < stage.steps(), stage.has_taken(band, frame, step)
  require has_mirrored(stage, band, new_stage, new_band, step, -now.top, height - now.top)

  claim new_stage.has_taken(new_band, frame, step) and new_stage.is_mirrored(new_band, frame, step)

  overhang = 2 * (stage.steps() - step)
  prove now.line(-now.top - 1) == now.line(-now.top)
    and now.line(height - now.top) == now.line(height - now.top - 1)
  prove stage.keeps_rows(step, now, 0)
  prove every y in 0..band.shape.height {
    if now.needs_row(y, band.shape.height) { new_band.holds(y, now.line(y), overhang) }
  } by {
    if now.has_row(y) {
      copy_holds(new_band, y, band, y, now.line(y), overhang)
    } else if now.has_row(y + 1) {
      copy_holds(new_band, y, band, y + 1, now.line(y + 1), overhang)
    } else if y > 0 {
      copy_holds(new_band, y, band, y - 1, now.line(y - 1), overhang)
    }
  }

  if now.has_row(0) and not now.has_row(-1) {
    copy_holds(new_stage.middle, step, band, 0, now.line(0), overhang)
  }

  prove every other in 0..stage.steps() {
    new_stage.keeps_rows(
      other,
      frame.after(other),
      if other < step { band.shape.height } else { 0 },
    )
  } by {
    (then, y) = (frame.after(other), if other < step { band.shape.height } else { 0 })
    if then.has_row(y - 1) {
      copy_holds(
        new_stage.middle,
        other,
        stage.middle,
        other,
        then.line(y - 1),
        2 * (stage.steps() - other),
      )
    }
  }
}

proof fn sweep_takes_one_step(
  given: Given,
  stage: Stage,
  band: Strips,
  mirrored_stage: Stage,
  mirrored_band: Strips,
  new_stage: Stage,
  new_band: Strips,
  step: Size,
) {
  require given.is_at(stage, band, step),
    step < stage.steps(),
    given.suits(mirrored_stage, mirrored_band),
    given.suits(new_stage, new_band)
  require has_mirrored(
    stage,
    band,
    mirrored_stage,
    mirrored_band,
    step,
    given.edges.top - given.top + step,
    given.edges.bottom - given.top + step,
  )
  require is_swept(mirrored_stage, mirrored_band, new_stage, new_band, step, step + 1)
  claim given.is_at(new_stage, new_band, step + 1)

  prove every frame: Frame {
    if given.has(frame) { new_stage.has_taken(new_band, frame, step + 1) }
  } by {
    edges_are_mirrored(stage, band, mirrored_stage, mirrored_band, frame, step)
    sweep_takes_steps(mirrored_stage, mirrored_band, new_stage, new_band, frame, step, step + 1)
  }
}

proof fn all_steps_are_taken(given: Given, stage: Stage, band: Strips) {
  require given.is_at(stage, band, stage.steps())
  claim every frame: Frame {
    if given.stage.is_given(frame, given.band, given.top, given.edges) {
      frame.after(stage.steps()).is_in(band, 0)
        and stage.is_ready_for(Frame { ..frame, top: frame.top + band.shape.height })
    }
  }
}
