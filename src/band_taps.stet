// Follows taps through the stages of a pass in bands, as window_taps.stet does through sweeps.
import ./stage { Trace }
import ./strips { Strips }
import ./tap { Tap }

// The steps that one stage takes of one band.
pub data Stretch {
  steps_done: Size,  // by the earlier stages
  steps: Size,
  top: Int,  // the band's first row as it comes in
  height: Size,
  margin: Size,  // the cells of mirror image that its lines still begin with as it goes out
}

// A worker's buffers, with a trace for each tap that it's following.
pub type Tracer { followed: List<Tap> = [], pub traces: List<Trace> = [] }

pub fn Tracer.new() -> Tracer { Tracer {} }

pub fn Tracer.make_room(edit self, tap_count: Size) {
  @followed.clear()
  @followed.reserve(tap_count)
  @traces.clear()
  @traces.reserve(tap_count)
}

// Follows the taps that are due in a stretch, if any of its steps leaves their row in the band. The
// taps go from top to bottom.
pub fn Tracer.choose(edit self, taps: [Tap], band: Strips, stretch: Stretch) {
  Stretch { steps_done, steps, top, height, margin } = stretch
  below = taps[taps.partition_point(tap => tap.y < top - steps)..]
  reached = below[..below.partition_point(tap => tap.y < top + height - 1)]

  @followed.clear()
  @traces.clear()
  for tap in reached {
    if tap.due_after(steps_done) <= steps_done + steps {
      @followed.push(tap)
      @traces.push(Trace(band, tap.y - top, margin + tap.x))
    }
  }
}

// Once the stage has filled in the traces, gives `record` each one's probe, the number of steps
// before its values, and those values.
pub fn Tracer.record_traces<E>(self, stretch: Stretch, record: fn(Size, Int, [u32]) fails E) {
  for at, traced in @traces {
    (first, end) = traced.steps_in(stretch.height, stretch.steps)
    record(@followed[at].probe, stretch.steps_done + first, traced.values[first..end])
  }
}
