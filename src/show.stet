// The show command, which prints a grid's cells.
import io
import ./geometry { Dimensions, cell_bytes }
import ./grid_folder { FolderError, GridFolder }
import ./journal_file
import ./locks

fn even_grid(folder: GridFolder) -> Dimensions {
  :even(grid, _) = journal_file.load_by_handle(folder).entry else fail FolderError.uneven
  grid
}

const piece_bytes = 64 * 1024

// Passes the cells to `add` as text, with a line for each row.
pub fn print(folder: GridFolder, add: fn([u8]) fails io.Error) {
  // A grid whose tiles are at different steps is never shown.
  claim before io.File.read_exact(_, _, _) {
    last journal_file.load_by_handle(_) returned found and found.entry is :even(..)
  } except [add]

  claim before io.File.read_exact(_, _, _) { locks.has_locked_grid(folder, true) } except [add]

  (locked, grid) = locks.lock_grid(folder, shared: true, () => even_grid(folder))
  cells = locked.cells
  grid_folder.check_size(cells, grid)

  size = cell_bytes * grid.area().cell_count()
  for start in 0..size by piece_bytes {
    piece = cells.read_exact(start, min(piece_bytes, size - start)) else fail cells.error(:changed)
    var text = ""
    for at in 0..piece.size by cell_bytes {
      ends_row = (start + at + cell_bytes) % (cell_bytes * grid.width) == 0
      text.add_int(piece.load_le32(at))
      text.push(if ends_row { '\n' } else { ' ' })
    }

    add(text)
  }
}
