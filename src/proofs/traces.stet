// Why a trace gets the plain calculation's values.
part of stage

// Where its cell is in a row, once a step has been taken.
spec fn Trace.vector_after(self, step: Int, steps: Int) -> Int { block + @x + steps - 1 - step }

spec fn Trace.is_in_band(self, step: Int, height: Int) -> Bool { 0 <= @row + step + 1 < height }

spec fn are_same_cells(before: [Trace], now: [Trace]) -> Bool {
  now.size == before.size and every i in 0..now.size {
    now[i].row == before[i].row
      and now[i].x == before[i].x
      and now[i].lane == before[i].lane
      and now[i].field == before[i].field
  }
}

// What `take_values` does.
spec fn are_taken(
  band: Strips,
  x: Int,
  step: Int,
  steps: Int,
  before: [Trace],
  now: [Trace],
) -> Bool {
  are_same_cells(before, now)
    and every i in 0..now.size { now[i].has_taken(before[i], band, x, step, steps) }
}

spec fn Trace.has_taken(self, before: Trace, band: Strips, x: Int, step: Int, steps: Int) -> Bool {
  at = @vector_after(step, steps)
  every other in 0..max_stage_steps {
    if other == step and x <= at < x + block and @is_in_band(step, band.shape.height) {
      word = vector_at(band.vectors, band.stride(), @row + step + 1, at)[@lane]
      @values[other] == band.packing.value(word, @field)
    } else {
      @values[other] == before.values[other]
    }
  }
}

// What `Stage.sweep` is given to trace.
spec data Tracing { input: StageSweep, packing: Packing, steps: Int, traces: List<Trace> }

spec fn Tracing.has_value(self, traced: Trace, step: Int) -> Bool {
  at = traced.vector_after(step, @steps)
  word = @input.word(step + 1, traced.row + step + 1, at, traced.lane)
  0 <= step < max_stage_steps and traced.values[step] == @packing.value(word, traced.field)
}

// Each step has given its values as far as its frontier, and the stage's other steps keep theirs.
spec fn Tracing.is_under_way(self, now: [Trace], start: Int, next: Int) -> Bool {
  are_same_cells(@traces, now) and every i in 0..now.size {
    every step in 0..max_stage_steps {
      if not (@input.first <= step < @input.end) {
        now[i].values[step] == @traces[i].values[step]
      } else if now[i].is_in_band(step, @input.height)
          and now[i].vector_after(step, @steps) < frontier(step, start, next) {
        @has_value(now[i], step)
      }
    }
  }
}

spec fn Tracing.is_done(self, now: [Trace], length: Int) -> Bool {
  are_same_cells(@traces, now) and every i in 0..now.size {
    every step in 0..max_stage_steps {
      if not (@input.first <= step < @input.end) {
        now[i].values[step] == @traces[i].values[step]
      } else if now[i].is_in_band(step, @input.height) and now[i].x < length {
        @has_value(now[i], step)
      }
    }
  }
}

proof fn traces_move_on(
  tracing: Tracing,
  band: Strips,
  before: [Trace],
  now: [Trace],
  start: Int,
  step: Int,
) {
  spec input = tracing.input
  spec x = frontier(step, start, step)

  require input.first <= step < input.end <= tracing.steps, x + reach <= input.stride
  require band.stride() == input.stride,
    band.shape.height == input.height,
    band.packing == tracing.packing
  require input.band_is_at(band.vectors, start, step + 1), tracing.is_under_way(before, start, step)
  require are_taken(band, x, step, tracing.steps, before, now)

  claim tracing.is_under_way(now, start, step + 1)

  // The next step hasn't reached this block's vectors yet.
  prove every i in 0..now.size {
    at = now[i].vector_after(step, tracing.steps)
    if now[i].is_in_band(step, input.height) and x <= at < x + block {
      input.has(
        vector_at(band.vectors, input.stride, now[i].row + step + 1, at),
        step + 1,
        now[i].row + step + 1,
        at,
      )
    }
  }
}

spec fn tracing_of(stage: Stage, band: Strips, first: Size, end: Size, traces: [Trace]) -> Tracing {
  Tracing {
    input: StageSweep.of(stage, band, first, end),
    packing: band.packing,
    steps: stage.steps(),
    traces,
  }
}

proof fn value_is_plain(
  stage: Stage,
  band: Strips,
  frame: Frame,
  first: Size,
  end: Size,
  traces: [Trace],
  traced: Trace,
  step: Int,
) {
  spec x = frame.column_of(traced, band, stage.steps())

  require stage.can_sweep(band, frame, first, end), first <= step < end
  require frame.has_cell_of(traced, band, stage.steps()), traced.is_in_band(step, band.shape.height)
  require tracing_of(stage, band, first, end, traces).has_value(traced, step)

  claim traced.values[step] == frame.grid.value(frame.step + step + 1, x, frame.top + traced.row)

  (y, at) = (traced.row + step + 1, traced.vector_after(step, stage.steps()))
  words_are_plain(stage, band, frame, first, end, step + 1, y)
  line = frame.after(step + 1).line(y)
  index = (traced.field * lanes + traced.lane) * band.length() + at - block
  word = StageSweep.of(stage, band, first, end).word(step + 1, y, at, traced.lane)
  prove band.packing.value(word, traced.field) == line[index]
}

proof fn sweep_traces_steps(
  stage: Stage,
  band: Strips,
  frame: Frame,
  first: Size,
  end: Size,
  before: [Trace],
  now: [Trace],
) {
  require stage.can_sweep(band, frame, first, end), stage.steps() <= max_stage_steps
  require frame.is_traced(before, band, stage.steps(), first)
  require tracing_of(stage, band, first, end, before).is_done(now, band.length())
  claim frame.is_traced(now, band, stage.steps(), end)

  prove every i in 0..now.size {
    every step in first..end {
      if frame.has_cell_of(now[i], band, stage.steps())
          and now[i].is_in_band(step, band.shape.height) {
        now[i].values[step] == frame.grid.value(
          frame.step + step + 1,
          frame.column_of(now[i], band, stage.steps()),
          frame.top + now[i].row,
        )
      }
    }
  } by {
    value_is_plain(stage, band, frame, first, end, before, now[i], step)
  }
}

spec fn Given.has_traced(self, traces: [Trace], done: Int) -> Bool {
  every frame: Frame {
    if @has(frame) { frame.is_traced(traces, @band, @stage.steps(), done) }
  }
}

proof fn sweep_traces_all_steps(
  given: Given,
  stage: Stage,
  band: Strips,
  before: [Trace],
  now: [Trace],
) {
  require given.is_at(stage, band, 0), stage.steps() <= max_stage_steps
  require given.edges.top + stage.steps() <= given.top,
    given.top + band.shape.height <= given.edges.bottom
  require tracing_of(stage, band, 0, stage.steps(), before).is_done(now, band.length())
  claim given.has_traced(now, stage.steps())

  prove every frame: Frame {
    if given.has(frame) {
      frame.is_traced(now, given.band, stage.steps(), stage.steps())
    }
  } by {
    sweep_traces_steps(stage, band, frame, 0, stage.steps(), before, now)
  }
}

proof fn sweep_traces_one_step(
  given: Given,
  stage: Stage,
  band: Strips,
  mirrored_stage: Stage,
  mirrored_band: Strips,
  step: Size,
  before: [Trace],
  now: [Trace],
) {
  require given.is_at(stage, band, step), given.has_traced(before, step)
  require step < stage.steps() <= max_stage_steps, given.suits(mirrored_stage, mirrored_band)
  require has_mirrored(
    stage,
    band,
    mirrored_stage,
    mirrored_band,
    step,
    given.edges.top - given.top + step,
    given.edges.bottom - given.top + step,
  )
  require tracing_of(mirrored_stage, mirrored_band, step, step + 1, before)
    .is_done(now, band.length())
  claim given.has_traced(now, step + 1)

  prove every frame: Frame {
    if given.has(frame) { frame.is_traced(now, given.band, stage.steps(), step + 1) }
  } by {
    edges_are_mirrored(stage, band, mirrored_stage, mirrored_band, frame, step)
    sweep_traces_steps(mirrored_stage, mirrored_band, frame, step, step + 1, before, now)
  }
}

proof fn all_steps_are_traced(given: Given, traces: [Trace]) {
  require given.has_traced(traces, given.stage.steps())
  claim every frame: Frame {
    if given.stage.is_given(frame, given.band, given.top, given.edges) {
      frame.is_traced(traces, given.band, given.stage.steps(), given.stage.steps())
    }
  }
}
