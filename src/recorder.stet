// Takes the values of the probes' cells during a pass, and adds those that are due to the log.
//
// Each probe's values come in the order of their steps, but the probes take turns in any way.
import io
import ./geometry { Rect }
import ./grid_folder { GridFolder }
import ./journal { Journal, LogMark, Step, lost_log }
import ./probe_log { Damaged, Log }
import ./probes { Probe }
import ./series
import ./tap { Tap }

// The readings that may wait in memory. They count as the program's own.
const most_waiting = 32 * 1024

// A write that fails loses readings, so no thread gets a mark after that.
type Output = idle(LogMark?) | open(Log) | failed(io.Error)

// Counts the readings that a tap has given in this pass.
data Slot { tap: Tap, logged: Int = 0, waiting: Size = 0 }

inline fn Slot.empty(edit self) { (@logged, @waiting) = (@logged + @waiting, 0) }

// The slots are in their list's order. Each has `slot_size` places in `readings`, for those that
// are waiting.
pub type Recorder {
  output: Output,
  pub readonly synced: LogMark?,  // what the journal may say
  from_step: Step = 0,
  slots: List<Slot> = [],
  slot_size: Size = 0,
  readings: List<u32> = [],
}

// It records nothing, and keeps this mark.
pub fn Recorder.idle(mark: LogMark?) -> Recorder { Recorder { output: :idle(mark), synced: mark } }

// For a pass that starts at `from_step`.
pub fn Recorder.new(take log: Log, list: [Probe], from_step: Step) -> Recorder {
  if list.is_empty() { return Recorder.idle(log.mark) }

  log.reserve_buffer()
  synced = log.mark
  Recorder {
    output: :open(log),
    synced,
    from_step,
    slots: List.filled_by(list.size, probe => Slot { tap: Tap(list, probe, from_step) }),
    slot_size: most_waiting / list.size,
    readings: List.filled(most_waiting, u32(0)),
  }
}

// For the pass that the journal has under way, or else the next. A damaged log keeps a new pass
// from beginning. But the grid comes first, so one that's under way goes on without it, with a mark
// that has the damage reported afterward.
pub fn Recorder.open(
  folder: GridFolder,
  journal: Journal,
  mark: LogMark?,
  should_check: Bool,
) -> Recorder {
  {
    var log = Log.open_to_add(folder, mark else return Recorder.idle(none))
    list = log.current_probes()
    if should_check and not list.is_empty() { log.check_recent() }
    Recorder(log, list, journal.finished_step())
  } catch Damaged(damage) {
    if journal is :even(..) { fail damage }
    Recorder.idle(lost_log)
  }
}

// The taps in an area that have a reading due in a pass of this many steps, from top to bottom.
pub fn Recorder.taps_in(self, area: Rect, steps: Int) -> List<Tap> {
  var taps = List<Tap>()
  for Slot { tap, .. } in @slots {
    is_inside = area.left <= tap.x < area.right and area.top <= tap.y < area.bottom
    if is_inside and tap.first_due <= steps { taps.push(tap) }
  }

  taps.sort_by_int(tap => tap.y)
  taps
}

// `values` has the probe's cell after each of the steps that follow the pass's first `steps_done`.
// Steps at which it isn't due may be left out between calls.
pub inline fn Recorder.add(edit self, probe: Size, steps_done: Int, values: [u32]) fails io.Error {
  require values.size <= @slot_size

  if @slots[probe].waiting + values.size > @slot_size { _ = @flush() }

  edit slot = @slots[probe]
  Tap { interval, first_due, .. } = slot.tap
  var waiting = slot.waiting
  var at = first_due + (slot.logged + waiting) * interval - steps_done - 1
  if interval == 1 and at == 0 {
    @readings[probe * @slot_size + waiting..][..values.size].copy_from(values)
    (at, waiting) = (values.size, waiting + values.size)
  }

  while at < values.size {
    @readings[probe * @slot_size + waiting] = values[at]
    waiting += 1
    at += interval
  }

  slot.waiting = waiting
}

// Adds all the waiting readings to the log, and returns the mark that covers them.
pub fn Recorder.flush(edit self) -> LogMark? fails io.Error {
  @add_waiting() catch error {
    @output = :failed(error)
    fail error
  }

  match @output {
    :idle(mark) => {
      for edit slot in @slots { slot.empty() }
      mark
    }
    :open(log) => log.mark
    :failed(error) => fail error
  }
}

// It empties each slot as it goes, since one frequent probe in a long list makes for many flushes.
fn Recorder.add_waiting(edit self) {
  if edit @output is :open(log) and @slots.any(slot => slot.waiting > 0) {
    log.add_readings(
      (edit body) => for probe, edit slot in @slots {
        if slot.waiting == 0 { continue }

        first = (@from_step + slot.tap.first_due) / slot.tap.interval + slot.logged
        series.put(edit body, probe, first, @readings[probe * @slot_size..][..slot.waiting])
        slot.empty()
      }
    )
  }
}

// Opens the log again, for a thread that syncs it while others add to it.
pub fn Recorder.open_to_sync(edit self, folder: GridFolder) -> Log? {
  :open(log) = @output else return none
  Log.open_to_add(folder, log.mark) catch Damaged(_) {
    @give_up()
    return none
  }
}

// For a log that's lost in the middle of a pass, which has to go on without it.
pub fn Recorder.give_up(edit self) { (@output, @synced) = (:idle(lost_log), lost_log) }

pub fn Recorder.hand_over(edit self) -> Recorder { replace(edit self, Recorder.idle(@synced)) }
pub fn Recorder.note_synced(edit self, mark: LogMark?) { @synced = mark }
pub fn Recorder.synced_mark(self) -> LogMark? { @synced }

// Makes every reading so far durable.
pub fn Recorder.sync(edit self) {
  claim if succeeds and @synced != old @synced and @output is :open(_) {
    Log.sync returned _ and after io.File.add(_, _) returned _ { Log.sync returned _ }
  }

  mark = @flush()
  if mark != @synced and @output is :open(log) {
    log.sync() catch Damaged(_) { return @give_up() }
  }

  @synced = mark
}
