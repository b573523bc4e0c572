// A tap is a probe as one pass sees it. This is a reading's way from the list to the log:
//
// 1. `watch` makes a `Probe` of each line (probes.stet), and logs them as a `ProbeList` with the
//    readings that are due at once (probe_log.stet).
// 2. For each pass, the `Recorder` makes a `Tap` of each probe in that list (recorder.stet).
// 3. The code that steps the cells follows a tap for a few steps around one where it's due, and
//    keeps its cell's value after each. In tiles they're kept in a `History` (window_taps.stet),
//    and in bands in a `Trace` (band_taps.stet).
// 4. Both give those values to `Recorder.add`. The ones that are due are the readings, and they
//    wait in the tap's `Slot`.
// 5. The recorder logs each slot's readings as a `Series` (series.stet), and `readings` prints them
//    in order (readings.stet).
import ./geometry { Coordinate }
import ./journal { Step }
import ./probes { Probe }
import ./tiling { Steps }

// `probe` is its place in its list. It's due once the pass has taken `first_due` steps, and then
// after every `interval` more. A tap never changes.
pub data Tap { probe: Size, x: Coordinate, y: Coordinate, interval: Steps, first_due: Steps }

// For a pass that starts at `from_step`.
pub fn Tap.new(list: [Probe], probe: Size, from_step: Step) -> Tap {
  Probe { x, y, interval, .. } = list[probe]
  Tap { probe, x, y, interval, first_due: interval - from_step % interval }
}

// The first step after `steps_done` at which it's due.
pub fn Tap.due_after(self, steps_done: Int) -> Int {
  if @first_due > steps_done { return @first_due }
  steps_done + @interval - (steps_done - @first_due) % @interval
}
