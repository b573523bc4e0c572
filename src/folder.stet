// A grid's folder. It holds `cells`, `journal` and, during a pass, `scratch`. A grid that's
// watched has a probe log too.
import io
import ./geometry { Dimensions, cell_bytes }
import ./holes
import ./journal { BandPass, Contents, Journal, LogMark, LogNumber }

pub type FolderError =
  | busy
  | no_journal
  | has_journal
  | lost_journal
  | has_probe_log
  | damaged_journal
  | uneven
  | wrong_size(found: Int, expected: Int)

pub FolderError is Shown {
  fn text(self) -> LogLine {
    match self {
      :busy => "the grid is busy with another command"
      :no_journal => "there's no journal in that folder, so run init first"
      :has_journal => "that folder already has a journal"
      :lost_journal => "the journal of an unfinished pass is missing, so the cells may be uneven"
      :has_probe_log => "that folder has an earlier grid's probes or readings"
      :damaged_journal => "the journal is damaged"
      :uneven => "the grid is in the middle of a pass, so run it again to finish"
      :wrong_size(found, expected) => "the cells file has {found} bytes, but should have {expected}"
    }
  }
}

pub fn cells_path(folder: Path) -> Path { "{folder}/cells" }
pub fn scratch_path(folder: Path) -> Path { "{folder}/scratch" }
pub fn log_path(folder: Path, number: LogNumber) -> Path { "{folder}/probe-log-{number}" }
fn journal_path(folder: Path) -> Path { "{folder}/journal" }

// A run may take days, so this doesn't wait for one.
pub fn lock(folder: Path, shared: Bool = false) -> io.Lock {
  io.lock("{folder}/", 0s, shared) catch io.Error { reason: :busy, .. } { fail FolderError.busy }
}

// Opens the cells, for writing too unless `shared`, and locks them until they're closed. Unlike the
// folder's lock, this one is seen through any name for them, and should be from other machines.
pub fn lock_cells(folder: Path, shared: Bool = false) -> io.File {
  path = cells_path(folder)
  cells = if shared { io.open(path) } else { io.open_to_write(path, create: false) }
  cells.lock(0s, shared) catch io.Error { reason: :busy, .. } { fail FolderError.busy }
  cells
}

// Whether the cells have been locked in this way, with no wait.
pub spec fn has_locked_cells(folder: Path, is_shared: Bool) -> Bool {
  any io.File.lock(file, wait, shared) returned _ {
    file.name == cells_path(folder).display() and wait == 0s and shared == is_shared
  }
}

// The same, and the journal has been read since. Until then, a run on another machine could have
// changed it.
pub spec fn has_locked_grid(folder: Path, is_shared: Bool) -> Bool {
  has_locked_cells(folder, is_shared) and after io.File.lock(_, _, _) returned _ { load returned _ }
}

pub fn load(folder: Path) -> Contents {
  encoded = io.read(journal_path(folder)) catch io.Error { reason: :missing, .. } {
    fail FolderError.no_journal
  }

  journal.decode(encoded) else fail FolderError.damaged_journal
}

pub fn load_journal(folder: Path) -> Journal { load(folder).entry }

spec fn has_replaced_journal(folder: Path, entry: Journal, mark: LogMark?) -> Bool {
  last io.save(path, encoded, is_durable) returned _
    and path == journal_path(folder)
    and encoded == journal.encode(entry, mark)
    and is_durable
}

// The journal is durable when this returns. After a crash, it's the old one or the new one.
pub fn save_journal(folder: Path, entry: Journal, mark: LogMark?) {
  claim if succeeds { has_replaced_journal(folder, entry, mark) }

  io.save(journal_path(folder), journal.encode(entry, mark))
}

// Whether this is the latest entry that `save_journal` was given, and it was saved.
pub spec fn has_journaled(folder: Path, entry: Journal) -> Bool {
  last save_journal(saved_in, saved, _) returned _ and saved_in == folder and saved == entry
}

// Does what `save_journal` does, for the thread that journals a pass in bands. It has its own name
// because a claim can't ask for the last call of a function that other threads call.
pub fn save_progress(folder: Path, pass: BandPass, mark: LogMark?) {
  claim if succeeds { has_replaced_journal(folder, :banded(pass), mark) }

  io.save(journal_path(folder), journal.encode(:banded(pass), mark))
}

pub fn remove_log(folder: Path, number: LogNumber) { io.remove(log_path(folder, number)) }

pub fn check_size(cells: io.File, grid: Dimensions) {
  (found, expected) = (cells.size(), cell_bytes * grid.area().cell_count())
  if found != expected { fail FolderError.wrong_size(found, expected) }
}

fn check_is_new(folder: Path) {
  if io.exists(journal_path(folder)) { fail FolderError.has_journal }
  if io.exists(scratch_path(folder)) { fail FolderError.lost_journal }
  if io.exists(log_path(folder, 1)) or io.exists(log_path(folder, 2)) {
    fail FolderError.has_probe_log
  }
}

spec fn has_locked_new_cells(folder: Path) -> Bool {
  has_locked_cells(folder, false) and after io.File.lock(_, _, _) returned _ {
    any io.exists(path) returned false { path == journal_path(folder) }
  }
}

// Takes the cells that are in the folder as step 0, without copying them.
pub fn init(folder: Path, grid: Dimensions) {
  // A journal that's there is never replaced, and a new one only vouches for durable cells.
  claim before save_journal(_, _, _) {
    (any io.exists(path) returned false { path == journal_path(folder) })
      and (any io.File.sync(file) returned _ { file.name == cells_path(folder).display() })
      and any io.sync(path) returned _ { path == folder }
  }

  // It vouches that they have no holes, too, so each filling has been synced.
  claim before save_journal(_, _, _) {
    holes.are_filled(cells_path(folder).display()) and after io.File.write_at(_, _, _) returned _ {
      any io.File.sync(file) returned _ { file.name == cells_path(folder).display() }
    }
  }

  // No value changes, wherever this is stopped.
  claim before io.File.write_at(file, at, bytes) {
    file.name == cells_path(folder).display() and holes.is_over_zeros(file.name, at, bytes)
  }

  // It removes nothing but its own journal.
  claim before io.remove(removed, _) { removed == journal_path(folder) and save_journal failed _ }

  // Nothing is written until the cells are locked, and no journal has been found since.
  claim before io.File.write_at(_, _, _) { has_locked_new_cells(folder) }
  claim before save_journal(_, _, _) { has_locked_new_cells(folder) }

  _lock = lock(folder)
  cells = lock_cells(folder) catch io.Error(error) {
    check_is_new(folder)  // What's wrong with the folder is reported first.
    fail error
  }

  check_is_new(folder)
  check_size(cells, grid)

  // Whatever wrote the cells may not have synced them, or their name. Their values are made safe
  // before the holes can fill the disk, since a sync that fails loses what it had to save.
  cells.sync()
  holes.fill(cells)
  cells.sync()
  io.sync(folder)

  // A save can fail after it has put the journal in place.
  save_journal(folder, :even(grid, 0), none) catch io.Error(error) {
    io.remove(journal_path(folder)) catch io.Error(_) {}  // The first error is the one to report.
    fail error
  }
}

fn even_grid(folder: Path) -> Dimensions {
  :even(grid, _) = load_journal(folder) else fail FolderError.uneven
  grid
}

const piece_bytes = 64 * 1024

// Passes the cells to `add` as text, with a line for each row.
pub fn show(folder: Path, add: fn([u8]) fails io.Error) {
  // A grid whose tiles are at different steps is never shown.
  claim before io.File.read_exact(_, _, _) {
    last load_journal(_) returned entry and entry is :even(..)
  } except [add]

  claim before io.File.read_exact(_, _, _) { has_locked_grid(folder, true) } except [add]

  _lock = lock(folder, shared: true)
  cells = lock_cells(folder, shared: true) catch io.Error(error) {
    _ = even_grid(folder)  // What's wrong with the journal is reported first.
    fail error
  }

  grid = even_grid(folder)
  check_size(cells, grid)

  size = cell_bytes * grid.area().cell_count()
  for start in 0..size by piece_bytes {
    piece = cells.read_exact(start, min(piece_bytes, size - start)) else fail cells.error(:changed)
    var text = ""
    for at in 0..piece.size by cell_bytes {
      ends_row = (start + at + cell_bytes) % (cell_bytes * grid.width) == 0
      text.add_int(piece.load_le32(at))
      text.push(if ends_row { '\n' } else { ' ' })
    }

    add(text)
  }
}
