// The locks that keep commands on one grid apart. A run may take days, so none waits for another.
import io
import ./grid_folder { FolderError, GridFolder }
import ./journal_file

// Both locks last until this is dropped. Unlike the folder's lock, the one on the cells is seen
// through any name for them, and should be from other machines.
pub type Locked { pub readonly cells: io.File, folder_lock: io.Lock }

// Locks the folder, and opens and locks the cells, which can be written unless `shared`. It then
// calls `inspect` to look at the journal, and returns its answer too.
//
// A busy grid is reported first, then whatever `inspect` finds wrong, and then cells that can't be
// opened.
pub fn lock_grid<T: Owned, E>(
  folder: GridFolder,
  shared: Bool,
  inspect: fn() -> T fails E,
) -> (Locked, T) {
  folder_lock = folder.lock(shared) catch io.Error { reason: :busy, .. } { fail FolderError.busy }
  cells = lock_cells(folder, shared) catch io.Error(error) {
    _ = inspect()
    fail error
  }

  (Locked { cells, folder_lock }, inspect())
}

fn lock_cells(folder: GridFolder, shared: Bool) -> io.File {
  cells = if shared { folder.open(:cells) } else { folder.open_to_write(:cells, create: false) }
  cells.lock(0s, shared) catch io.Error { reason: :busy, .. } { fail FolderError.busy }
  cells
}

// Whether the cells have been locked in this way, with no wait.
pub spec fn has_locked_cells(folder: GridFolder, is_shared: Bool) -> Bool {
  any io.File.lock(file, wait, shared) returned _ {
    file.name == folder.name_of(:cells) and wait == 0s and shared == is_shared
  }
}

// The same, and the journal has been read since. Until then, a run on another machine could have
// changed it.
pub spec fn has_locked_grid(folder: GridFolder, is_shared: Bool) -> Bool {
  has_locked_cells(folder, is_shared)
    and after io.File.lock(_, _, _) returned _ { journal_file.load_by_handle returned _ }
}
