// A sparse grid on a fake disk, and what a short run of it should leave.
import io
import system { FakeDisk }
import ./engine { Request }
import ./geometry { Dimensions, cell_bytes }
import ./journal_file
import ./plain
import ./planner { Limits }

with Fs, Disk, FileInfo, FileControl = FakeDisk.new()

// Saves g/cells with a hole in place of each 512 bytes of zeros. No real disk has smaller holes.
pub fn save_sparse(cells: [u32]) {
  io.make_folders("g")
  file = io.open_to_write("g/cells")
  file.resize(cell_bytes * cells.size)
  for at in 0..cells.size by 128 {
    block = cells[at..].first_items(128)
    if block.any(cell => cell != 0) { file.write_at(cell_bytes * at, plain.file_bytes(block)) }
  }
}

pub const field = Dimensions { width: 64, height: 41 }
pub const request = Request { to_step: 2, limits: Limits { memory: 8000, scratch: 8000 } }

// It's in the last row of the disk's first block, so it spreads into the second.
pub fn single_release() -> List<u32> {
  List.filled_by(field.width * field.height, at => if at == 15 * 64 + 9 { 8000 } else { u32(0) })
}

pub fn stepped_bytes() -> List<u8> {
  plain.file_bytes(plain.after(single_release(), field.width, 2))
}

pub fn expect_stepped() {
  expect journal_file.load_by_path("g") == :even(field, 2)
  expect io.read("g/cells") == stepped_bytes()
}
