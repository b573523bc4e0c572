// The init command, which makes a grid of a folder that has just its cells.
import io
import ./geometry { Dimensions }
import ./grid_folder { FolderError, GridFile, GridFolder }
import ./holes
import ./journal_file
import ./locks

fn check_is_new(folder: GridFolder) {
  if folder.exists(:journal) { fail FolderError.has_journal }
  if folder.exists(:scratch) { fail FolderError.lost_journal }
  if folder.exists(:first_log) or folder.exists(:second_log) { fail FolderError.has_probe_log }
}

spec fn has_locked_new_cells(folder: GridFolder) -> Bool {
  locks.has_locked_cells(folder, false) and after io.File.lock(_, _, _) returned _ {
    any io.Folder.exists(_, name) returned false { name == GridFile.journal.file_name }
  }
}

// Takes the cells that are in the folder as step 0, without copying them.
pub fn accept_cells(folder: GridFolder, grid: Dimensions) {
  // A journal that's there is never replaced, and a new one only vouches for durable cells.
  claim before journal_file.save(_, _, _) {
    (any io.Folder.exists(_, name) returned false { name == GridFile.journal.file_name })
      and (any io.File.sync(file) returned _ { file.name == folder.name_of(:cells) })
      and any io.Folder.sync(_, name) returned _ { name == "" }
  }

  // It vouches that they have no holes, too, so each filling has been synced.
  claim before journal_file.save(_, _, _) {
    holes.are_filled(folder.name_of(:cells)) and after io.File.write_at(_, _, _) returned _ {
      any io.File.sync(file) returned _ { file.name == folder.name_of(:cells) }
    }
  }

  // No value changes, wherever this is stopped.
  claim before io.File.write_at(file, at, bytes) {
    file.name == folder.name_of(:cells) and holes.is_over_zeros(file.name, at, bytes)
  }

  // It removes nothing but its own journal.
  claim before io.Folder.remove(_, removed, _) {
    removed == GridFile.journal.file_name and journal_file.save failed _
  }

  // Nothing is written until the cells are locked, and no journal has been found since.
  claim before io.File.write_at(_, _, _) { has_locked_new_cells(folder) }
  claim before journal_file.save(_, _, _) { has_locked_new_cells(folder) }

  (locked, _) = locks.lock_grid(folder, shared: false, () => check_is_new(folder))
  cells = locked.cells
  grid_folder.check_size(cells, grid)

  // Whatever wrote the cells may not have synced them, or their name. Their values are made safe
  // before the holes can fill the disk, since a sync that fails loses what it had to save.
  cells.sync()
  holes.fill(cells)
  cells.sync()
  folder.sync()

  // A save can fail after it has put the journal in place.
  journal_file.save(folder, :even(grid, 0), none) catch io.Error(error) {
    folder.remove(:journal) catch io.Error(_) {}  // The first error is the one to report.
    fail error
  }
}
