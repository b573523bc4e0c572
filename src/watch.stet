// Replaces a grid's list of probes, and reads those that are due at the grid's step. One record has
// the list and those readings, and it takes effect when the journal is saved.
import io
import ./geometry { Dimensions, cell_bytes, max_side, stored_cell }
import ./grid_folder { FolderError, GridFolder }
import ./journal { LogMark, Step }
import ./journal_file
import ./locks
import ./probe_log { Log, ProbeList }
import ./probes { Probe }

// Whether the grid is locked and between passes, the list is a good one, and its cells have been
// read.
spec fn may_change(folder: GridFolder) -> Bool {
  locks.has_locked_grid(folder, false)
    and (last journal_file.load_by_handle(_) returned found and found.entry is :even(..))
    and probes.read_list returned _
    and probes.place returned _
    and grid_folder.check_size returned _
    and read_first_values returned _
}

// Whether each first value is due, and is what the named file has for that probe's cell.
spec fn agrees_with_cells(list: ProbeList, name: Str, grid: Dimensions) -> Bool {
  every contents: List<u8> {
    every at in 0..list.probes.size {
      probe = list.probes[at]
      if io.holds(name, contents) and list.first_values[at] is some(value) {
        list.from_step % probe.interval == 0
          and value == stored_cell(contents, probe.y * grid.width + probe.x)
      }
    }
  }
}

// Whether the journal, as it was found or as it has been saved since, does without this log.
spec fn is_unused(number: Int) -> Bool {
  if journal_file.save called {
    last journal_file.save(_, _, mark) returned _ and mark?.file != number
  } else {
    last journal_file.load_by_handle(_) returned found and found.mark?.file != number
  }
}

pub fn replace_list(folder: GridFolder, list_file: Path, should_clear: Bool) {
  // The list may come from another command on this grid, so nothing is locked until it has ended.
  claim probes.read_list.calls.size <= 1
  claim before io.Folder.lock(_, _, _) { probes.read_list returned _ }
  claim before io.File.lock(_, _, _) { probes.read_list returned _ }

  claim before io.File.add(_, _) { may_change(folder) }
  claim before io.File.resize(_, _) { may_change(folder) }
  claim before journal_file.save(_, _, _) { may_change(folder) }

  // The journal keeps what it says of the cells, and only marks a list that has been synced.
  claim before journal_file.save(_, entry, _) {
    (last journal_file.load_by_handle(_) returned found and found.entry == entry)
      and after io.File.add(_, _) returned _ { Log.sync returned _ }
  }

  // The readings that it stores are of the locked cells, at the step that the journal has for them.
  claim before read_first_values(_, _, _, _) { locks.has_locked_grid(folder, false) }
  claim before Log.add_list(_, list) {
    last journal_file.load_by_handle(_) returned found
      and found.entry is :even(grid, step)
      and list.from_step == step
      and agrees_with_cells(list, folder.name_of(:cells), grid)
  }

  // It writes over nothing, and only adds to or cuts a log.
  claim never uses io.File.write_at
  claim before io.File.add(file, _) { probe_log.is_a_log(folder, file) }
  claim before io.File.resize(file, _) { probe_log.is_a_log(folder, file) }

  // It never removes the readings that count.
  claim never uses io.Folder.remove except [probe_log.remove]
  claim before probe_log.remove(_, number) { may_change(folder) and is_unused(number) }

  listed = probes.read_list(list_file, size_so_far(folder))
  (locked, found) =
    locks.lock_grid(folder, shared: false, () => journal_file.load_by_handle(folder))
  :even(grid, step) = found.entry else fail FolderError.uneven
  placed = probes.place(listed, grid)
  grid_folder.check_size(locked.cells, grid)
  list = read_first_values(locked.cells, grid, step, placed)

  // If a stopped command's journal isn't durable yet, the one before it may need the other log.
  folder.sync()
  mark = save_list(folder, found.mark, list, should_clear)
  journal_file.save(folder, found.entry, mark)
  for number in 1..=2 {
    if mark?.file != number { probe_log.remove(folder, number) }
  }
}

// Lets a probe that's outside the grid be refused as soon as it's read. A missing or damaged
// journal is only reported under the lock, since the command that makes the list may yet save one.
fn size_so_far(folder: GridFolder) -> Dimensions {
  journal_file.load_by_handle(folder).entry.grid() catch FolderError(_) {
    Dimensions { width: max_side, height: max_side }
  }
}

fn read_first_values(cells: io.File, grid: Dimensions, step: Step, list: [Probe]) -> ProbeList {
  claim never uses files except [files.read]
  claim if succeeds { result.from_step == step and result.probes == list }
  claim if succeeds { agrees_with_cells(result, cells.name, grid) }
  claim if succeeds {
    every at in 0..list.size {
      if step % list[at].interval == 0 { result.first_values[at] is not none }
    }
  }

  var first_values: List<u32?> = List.filled(list.size, none)
  for at, probe in list {
    if probe.is_due(step) {
      first_values[at] = read_cell(cells, grid.area().index_of(probe.x, probe.y))
    }
  }

  ProbeList { from_step: step, probes: list, first_values }
}

fn read_cell(cells: io.File, index: Size) -> u32 {
  claim every contents: List<u8> {
    if succeeds and io.holds(cells.name, contents) { result == stored_cell(contents, index) }
  }

  stored = cells.read_exact(cell_bytes * index, cell_bytes) else fail cells.error(:changed)
  stored.load_le32(0)
}

// No reading is given twice, as it would be if a stopped watch were repeated, or if a list kept a
// probe that a run has just read.
fn drop_repeats(edit log: Log, edit list: ProbeList) {
  claim list.from_step == old list.from_step and list.probes == old list.probes
  claim every at in 0..list.probes.size {
    list.first_values[at] == (old list).first_values[at] or list.first_values[at] is none
  }

  var unread = Set.of(list.probes.map(probe => probe.identity()))
  log.each_probe_read(list.from_step, probe => unread.swap_remove(probe.identity()))
  for at in 0..list.probes.size {
    if not unread.has(list.probes[at].identity()) { list.first_values[at] = none }
  }
}

// Returns the mark to journal, which is none if there's nothing to keep.
fn save_list(
  folder: GridFolder,
  earlier: LogMark?,
  take list: ProbeList,
  should_clear: Bool,
) -> LogMark? {
  var log = if earlier is some(mark) and not should_clear {
    Log.open_to_add(folder, mark)
  } else if list.probes.is_empty() {
    return none
  } else {
    Log.create(folder, if earlier?.file == 1 { 2 } else { 1 })
  }

  log.check_recent()
  drop_repeats(edit log, edit list)
  log.add_list(list)
  log.sync()
  log.mark
}
