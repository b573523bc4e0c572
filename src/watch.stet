// Replaces a grid's list of probes. The change takes effect when the journal is saved.
import io
import ./folder { FolderError }
import ./journal { Contents, LogMark }
import ./probe_log { Log, ProbeList }
import ./probes

pub fn replace_list(path: Path, list_file: Path, should_clear: Bool) {
  _lock = folder.lock(path)
  _cells = folder.lock_cells(path) catch io.Error(error) {
    _ = folder.load_journal(path)  // What's wrong with the journal is reported first.
    fail error
  }

  found = folder.load(path)
  :even(grid, step) = found.entry else fail FolderError.uneven
  list = ProbeList { from_step: step, probes: probes.read_list(list_file, grid) }

  // If a stopped command's journal isn't durable yet, the one before it may need the other log.
  io.sync(path)
  mark = save_list(path, found.mark, list, should_clear)
  folder.save_journal(path, found.entry, mark)
  for number in 1..=2 {
    if mark?.file != number { io.remove(folder.log_path(path, number)) }
  }
}

// Returns the mark to journal, which is none if there's nothing to keep.
fn save_list(path: Path, earlier: LogMark?, list: ProbeList, should_clear: Bool) -> LogMark? {
  var log = if earlier is some(mark) and not should_clear {
    Log.open_to_add(path, mark)
  } else if list.probes.is_empty() {
    return none
  } else {
    Log.create(path, if earlier?.file == 1 { 2 } else { 1 })
  }

  log.check_recent()
  log.add_list(list)
  log.sync()
  log.mark
}
