// The scratch file of a pass, which holds the saved borders and one tile's new values.
import crc
import io
import ./cell_file { Region }
import ./geometry { cell_bytes }
import ./journal { Pass }
import ./layout { Block }
import ./tiling { Tiling }
import ./window { Window }

pub data Damaged {}

pub Damaged is Shown {
  fn text(self) -> LogLine { "the scratch file is damaged, so the pass can't be finished" }
}

pub fn file_bytes(tiling: Tiling) -> Int { cell_bytes * layout.file_size(tiling) }

// Writes the whole file, so that a disk that's too full fails here, while the grid is still even.
pub fn create(path: Path, size: Int, memory: Int) {
  file = io.open_to_write(path)
  zeros = List.filled(min(1 << 20, memory), u8(0))
  for at in 0..size by zeros.size { file.write_at(at, zeros[..min(zeros.size, size - at)]) }
  file.sync()
}

pub fn open(path: Path, size: Int) -> io.File {
  file = io.open_to_write(path, create: false)
  if file.size() != size { fail Damaged {} }
  file
}

fn region_of(tiling: Tiling, block: Block) -> Region {
  Region { start: cell_bytes * layout.start(tiling, block), area: layout.area(tiling, block) }
}

// A block's checksum also covers its step number and its place in the grid, so a block that was
// left in the slot by another tile or pass doesn't match.
fn seal(cells_checksum: u32, pass: Pass, region: Region) -> [u8; 4] {
  area = region.area
  var checksum = cells_checksum
  for number in [pass.to_step, area.left, area.top, area.right, area.bottom] {
    checksum = crc.crc32c(checksum, u64(number).le_bytes())
  }

  checksum.le_bytes()
}

// Copies a block from the window. It isn't durable until the file is synced.
pub fn save(file: io.File, pass: Pass, block: Block, window: Window) {
  region = region_of(pass.tiling, block)
  checksum = cell_file.write(file, region, region.area, window)
  file.write_at(region.end(), seal(checksum, pass, region))
}

// Copies as much of a block as overlaps the window.
pub fn load(file: io.File, pass: Pass, block: Block, edit window: Window) {
  region = region_of(pass.tiling, block)
  checksum = cell_file.read(file, region, region.area, edit window)
  stored = file.read_exact(region.end(), cell_bytes) else fail Damaged {}
  if stored != seal(checksum, pass, region)[..] { fail Damaged {} }
}
