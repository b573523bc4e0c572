// Takes the values of the probes' cells during a pass, and adds those that are due to the log.
//
// Each probe's values come in the order of their steps, but the probes take turns in any way.
import io
import ./directory { Directory }
import ./geometry { Rect }
import ./journal { LogMark, Step, lost_log }
import ./probe_log { Damaged, Log }
import ./probes { Probe, Tap }
import ./series
import ./tiling { Steps }

// The readings that may wait in memory. They count as the program's own.
const most_waiting = 32 * 1024

// A write that fails loses readings, so no thread gets a mark after that.
type Output = idle(LogMark?) | open(Log) | failed(io.Error)

// A probe's progress. Its next reading is due once the pass has taken `next_due` steps.
data Gauge { interval: Steps, next_due: Int, waiting: Size = 0 }

// Each probe has a slot in `slots`, for its waiting readings.
pub type Recorder {
  output: Output,
  pub readonly synced: LogMark?,  // what the journal may say
  from_step: Step = 0,
  taps: List<Tap> = [],
  gauges: List<Gauge> = [],
  slot_size: Size = 0,
  slots: List<u32> = [],
}

// It records nothing, and keeps this mark.
pub fn Recorder.idle(mark: LogMark?) -> Recorder { Recorder { output: :idle(mark), synced: mark } }

// For a pass that starts at `from_step`.
pub fn Recorder.new(take log: Log, list: [Probe], from_step: Step) -> Recorder {
  if list.is_empty() { return Recorder.idle(log.mark) }

  var taps = List.filled_by(list.size, at => {
    Probe { x, y, interval, .. } = list[at]
    Tap { probe: at, x, y, interval, next_due: interval - from_step % interval }
  })

  gauges = taps.map(tap => Gauge { interval: tap.interval, next_due: tap.next_due })
  taps.sort_by_int(tap => tap.y)

  log.reserve_buffer()
  synced = log.mark
  slots = List.filled(most_waiting, u32(0))
  Recorder {
    output: :open(log),
    synced,
    from_step,
    taps,
    gauges,
    slot_size: most_waiting / list.size,
    slots,
  }
}

// The probes in an area that have a reading due in a pass of this many steps, from top to bottom.
pub fn Recorder.taps_in(self, area: Rect, steps: Int) -> List<Tap> {
  @taps.filter(tap => {
    area.left <= tap.x < area.right
      and area.top <= tap.y < area.bottom
      and @gauges[tap.probe].next_due <= steps
  })
}

// `values` has the probe's cell after each of the steps that follow the pass's first `steps_done`.
// Steps at which it isn't due may be left out between calls.
pub inline fn Recorder.add(edit self, probe: Size, steps_done: Int, values: [u32]) fails io.Error {
  require values.size <= @slot_size

  if @gauges[probe].waiting + values.size > @slot_size { _ = @flush() }

  edit gauge = @gauges[probe]
  var at = gauge.next_due - steps_done - 1, waiting = gauge.waiting
  if gauge.interval == 1 and at == 0 {
    @slots[probe * @slot_size + waiting..][..values.size].copy_from(values)
    (at, waiting) = (values.size, waiting + values.size)
  }

  while at < values.size {
    @slots[probe * @slot_size + waiting] = values[at]
    waiting += 1
    at += gauge.interval
  }

  (gauge.next_due, gauge.waiting) = (steps_done + at + 1, waiting)
}

// Adds all the waiting readings to the log, and returns the mark that covers them.
pub fn Recorder.flush(edit self) -> LogMark? fails io.Error {
  @add_waiting() catch error {
    @output = :failed(error)
    fail error
  }

  for edit gauge in @gauges { gauge.waiting = 0 }
  match @output {
    :idle(mark) => mark
    :open(log) => log.mark
    :failed(error) => fail error
  }
}

fn Recorder.add_waiting(edit self) {
  if edit @output is :open(log) and @gauges.any(gauge => gauge.waiting > 0) {
    log.add_readings(
      (edit body) => for probe, gauge in @gauges {
        if gauge.waiting == 0 { continue }

        first = (@from_step + gauge.next_due) / gauge.interval - gauge.waiting
        series.put(edit body, probe, first, @slots[probe * @slot_size..][..gauge.waiting])
      }
    )
  }
}

// Opens the log again, for a thread that syncs it while others add to it.
pub fn Recorder.open_to_sync(edit self, dir: Directory) -> Log? {
  :open(log) = @output else return none
  Log.open_to_add(dir, log.mark) catch Damaged(_) {
    @give_up()
    return none
  }
}

// For a log that's lost in the middle of a pass, which has to go on without it.
pub fn Recorder.give_up(edit self) { (@output, @synced) = (:idle(lost_log), lost_log) }

pub fn Recorder.hand_over(edit self) -> Recorder { replace(edit self, Recorder.idle(@synced)) }
pub fn Recorder.note_synced(edit self, mark: LogMark?) { @synced = mark }
pub fn Recorder.synced_mark(self) -> LogMark? { @synced }

// Makes every reading so far durable.
pub fn Recorder.sync(edit self) {
  claim if succeeds and @synced != old @synced and @output is :open(_) {
    Log.sync returned _ and after io.File.add(_, _) returned _ { Log.sync returned _ }
  }

  mark = @flush()
  if mark != @synced and @output is :open(log) {
    log.sync() catch Damaged(_) { return @give_up() }
  }

  @synced = mark
}
