import system { FakeDisk }
import ./engine { Request }
import ./plain
import ./planner { Limits }

with Fs, Disk, FileInfo, FileControl = FakeDisk.new()

// Saves g/cells with a hole in place of each 512 bytes of zeros. No real disk has smaller holes.
fn save_sparse(cells: [u32]) {
  io.make_folders("g")
  file = io.open_to_write("g/cells")
  file.resize(cell_bytes * cells.size)
  for at in 0..cells.size by 128 {
    block = cells[at..].first_items(128)
    if block.any(cell => cell != 0) { file.write_at(cell_bytes * at, plain.file_bytes(block)) }
  }
}

const field = Dimensions { width: 64, height: 41 }
const request = Request { to_step: 2, limits: Limits { memory: 8000, scratch: 8000 } }

// It's in the last row of the disk's first block, so it spreads into the second.
fn single_release() -> List<u32> {
  List.filled_by(field.width * field.height, at => if at == 15 * 64 + 9 { 8000 } else { u32(0) })
}

fn run_quietly(path: Path) {
  _ = engine.run(path, request, _ => {})
}

fn expect_stepped() {
  expect load_journal("g") == :even(field, 2)
  expect io.read("g/cells") == plain.file_bytes(plain.after(single_release(), field.width, 2))
}

// A whole run makes fewer disk changes than this.
const max_changes = 150

test "a sparse grid's run needs no disk beyond its scratch space" {
  save_sparse(single_release())
  init("g", field)
  Fs.free_bytes = request.limits.scratch
  run_quietly("g")
  expect_stepped()
  expect Disk.changes_tried < max_changes
}

test "a sparse grid is right after a disk error at any change, a second run and a restart" {
  set_time_limit(120s)
  save_sparse(single_release())
  init("g", field)
  Fs.failing_changes = [each(0..max_changes)]
  run_quietly("g") catch io.Error(_) {}
  Fs.failing_changes = []

  run_quietly("g")
  Disk.restart(0)
  expect_stepped()
}
