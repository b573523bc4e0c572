// The scratch file, which a pass makes before its first overwrite. tile_scratch.stet says what a
// pass in tiles keeps there, and ring.stet what a pass in bands does.
import io
import ./grid_folder { GridFolder }

pub data Damaged {}

pub Damaged is Shown {
  fn text(self) -> LogLine { "the scratch file is damaged, so the pass can't be finished" }
}

// Writes the whole file, so that a disk that's too full fails here, while the grid is still even.
pub fn create(folder: GridFolder, size: Int, memory: Int) {
  file = folder.open_to_write(:scratch, create: true)
  zeros = List.filled(min(1 << 20, memory), u8(0))
  for at in 0..size by zeros.size { file.write_at(at, zeros[..min(zeros.size, size - at)]) }
  file.sync()
}

pub fn open(folder: GridFolder, size: Int) -> io.File {
  claim if succeeds { result.name == folder.name_of(:scratch) }

  file = folder.open_to_write(:scratch, create: false)
  if file.size() != size { fail Damaged {} }
  file
}
