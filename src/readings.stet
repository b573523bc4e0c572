// Prints the readings that each list began with, and those of finished passes.
//
// The log has a pass's readings in the order that its tiles or bands took them, and may have some
// twice after a restart. So they're gathered a batch of steps at a time, and each one that's due is
// then looked up.
import io
import ./grid_folder { GridFolder }
import ./journal { Step }
import ./journal_file
import ./probe_log { Damaged, Log, ProbeList }
import ./probes { Probe }
import ./series { Series }

const batch_readings = 256 * 1024
const piece_bytes = 64 * 1024

// Passes the lines to `add`, and never part of one.
pub fn print(folder: GridFolder, add: fn([u8]) fails io.Error, most_held: Size = batch_readings) {
  // It changes nothing, and takes no lock.
  claim never uses files except [files.read]
  claim never uses io.File.lock
  claim never uses io.Folder.lock
  claim never uses io.lock

  var (opened, finished) = open(folder)
  add("step,probe,value\n")
  edit log = opened else return
  var at: Size = 0, values = List.filled(most_held, u32(0))
  while at < log.mark.size {
    first_record = log.load(at)
    :list(list) = log.record() else fail Damaged {}
    add(first_lines(list))
    at = print_list(edit log, list, first_record, finished, edit values, add)
  }
}

// Returns the log, if there's one, and the step where the last finished pass ended.
//
// It takes no lock. No command changes the part of a log that a journal has marked, but `watch` may
// remove the log before it's opened.
fn open(folder: GridFolder) -> (Log?, Step) {
  loop {
    found = journal_file.load_by_handle(folder)
    finished = found.entry.finished_step()
    mark = found.mark else return (none, finished)
    log = Log.open_to_read(folder, mark) catch Damaged(damage) {
      if journal_file.load_by_handle(folder).mark == mark { fail damage }
      continue
    }

    return (log, finished)
  }
}

fn first_lines(list: ProbeList) -> Text {
  var text = ""
  for at, probe in list.probes {
    if list.first_values[at] is some(value) { text.add("{list.from_step},{probe.name},{value}\n") }
  }

  text
}

// Returns where the next list is, or else the log's end.
fn print_list(
  edit log: Log,
  list: ProbeList,
  first_record: Size,
  finished: Step,
  edit values: [u32],
  add: fn([u8]) fails io.Error,
) -> Size {
  // The records before `unprinted` have no readings after `from_step`.
  var from_step = list.from_step, last_step = finished, unprinted = first_record
  loop {
    var batch = Batch(list.probes, from_step, last_step, values.size), at = unprinted
    while at < log.mark.size and (batch.missing > 0 or batch.to_step == last_step) {
      end = log.load(at)
      match log.record() {
        :list(next) => {
          last_step = next.from_step
          break
        }
        :readings(body) => {
          var has_later = false
          series.each_in(body, found => if batch.gather(found, edit values) { has_later = true })
          if at == unprinted and not has_later { unprinted = end }
        }
      }

      at = end
    }

    batch.print(list.probes, last_step, values, add)
    if batch.to_step >= last_step { return at }
    from_step = batch.to_step
  }
}

// A probe's readings in a batch, which are numbered from `first` as a series's are. Those that have
// been found are among the batch's values from `start` on.
data Column { first: Int, due: Size, start: Size, found: Size = 0 }

// The readings that are due after one step, up to `to_step`.
type Batch { to_step: Step, columns: List<Column>, missing: Size }

// It goes as far towards `last_step` as `room` readings allow.
fn Batch.new(list: [Probe], from_step: Step, last_step: Step, room: Size) -> Batch {
  var to_step = last_step
  if list.map(probe => probe.interval).min() is some(shortest) {
    room_each = room / list.size
    if (last_step - from_step) / room_each >= shortest {
      to_step = from_step + room_each * shortest
    }
  }

  var columns = List<Column>(), start: Size = 0
  for probe in list {
    earlier = from_step / probe.interval
    due = Size.of(to_step / probe.interval - earlier) else fail Damaged {}
    columns.push(Column { first: earlier + 1, due, start })
    start += due
  }

  Batch { to_step, columns, missing: start }
}

// Takes the readings that its probe lacks, and returns whether it has any for a later batch.
fn Batch.gather(edit self, found: Series, edit values: [u32]) -> Bool {
  edit column = @columns.get(found.probe) else fail Damaged {}
  skipped = column.first + column.found - found.first
  if 0 <= skipped < found.count {
    count = min(found.count - skipped, column.due - column.found)
    for at in 0..count {
      values[column.start + column.found + at] = found.value(skipped + at)
    }

    column.found += count
    @missing -= count
  }

  found.first > column.first + column.due - found.count
}

// The next reading of a probe that's to be printed.
data Cursor { probe: Size, step: Int, printed: Size = 0 }

// Prints those up to `last_step`, and fails at the first one that wasn't found.
fn Batch.print(self, list: [Probe], last_step: Step, values: [u32], add: fn([u8]) fails io.Error) {
  var cursors = List<Cursor>(), text = ""
  for probe, column in @columns {
    if column.due > 0 {
      cursors.push(Cursor { probe, step: column.first * list[probe].interval })
    }
  }

  while cursors.min_by(cursor => cursor.step)?.step is some(step)
      and step <= min(@to_step, last_step) {
    prefix = "{step},"
    for edit cursor in cursors {
      if cursor.step != step { continue }

      column = @columns[cursor.probe]
      if cursor.printed == column.found { fail Damaged {} }
      text.add(prefix)
      text.add(list[cursor.probe].name)
      text.push(',')
      text.add_int(values[column.start + cursor.printed])
      text.push('\n')
      cursor.printed += 1
      cursor.step += list[cursor.probe].interval
    }

    if text.size >= piece_bytes {
      add(text)
      text.clear()
    }
  }

  add(text)
}
