import system { FakeDisk }
import ./geometry { cell_bytes }
import ./grids { run_quietly, test_folder }
import ./plain
import ./sparse_grid { expect_stepped, field, request, save_sparse, single_release }

with Fs, Disk, FileInfo, FileControl = FakeDisk.new()

// A whole run makes fewer disk changes than this.
const max_changes = 150

test "a sparse grid's run needs no disk beyond its scratch space" {
  save_sparse(single_release())
  accept_cells(test_folder(), field)
  changes_before = Disk.changes_tried
  Fs.free_bytes = request.limits.scratch
  run_quietly(request)
  expect_stepped()
  expect Disk.changes_tried - changes_before < max_changes
}

test "a sparse grid is right after a disk error at any change, a second run and a restart" {
  set_time_limit(120s)
  save_sparse(single_release())
  accept_cells(test_folder(), field)
  Fs.failing_changes = [each(0..max_changes)]
  run_quietly(request) catch io.Error(_) {}
  Fs.failing_changes = []

  run_quietly(request)
  Disk.restart(0)
  expect_stepped()
}

// Whether every byte is durably in a place of its own: after a power cut, the cells are as they
// were, and can be overwritten on a full disk.
fn expect_filled(cells: [u32]) {
  Disk.restart(0)
  expect io.read("g/cells") == plain.file_bytes(cells)
  Fs.free_bytes = 0
  io.open_to_write("g/cells").write_at(0, List.filled(cell_bytes * cells.size, u8(1)))
}

type RowSize = Int where 1 <= it <= 3000
type Byte = Int where 0 <= it <= 3

test "init gives any cells their place, and writes only over zeros" (
  width: RowSize,
  releases: List<(u16, u8, Byte)>,
) {
  var cells = List.filled(width, u32(0))
  for (place, value, byte) in releases { cells[Int(place) % width] = u32(value) << (8 * byte) }
  save_sparse(cells)
  own_writes = Disk.write_at.calls.size
  inode = io.open("g/cells").stat().inode

  accept_cells(test_folder(), Dimensions { width, height: 1 })
  for call in Disk.write_at.calls[own_writes..] {
    if call.args.data == io.read("g/journal") { continue }
    expect plain.file_bytes(cells)[call.args.at..][..call.args.data.size].all(byte => byte == 0)
  }

  expect io.open("g/cells").stat().inode == inode
  expect_filled(cells)
}

test "init can be repeated once a full disk has room" {
  save_sparse(single_release())
  Fs.free_bytes = each(0, 1, 3584, 5000, 9983, 9984)  // The holes take 9,984 bytes.
  expect accept_cells(test_folder(), field) fails io.Error { reason: :full, .. }
  Disk.restart(0)
  expect Fs.files["g/cells"] == plain.file_bytes(single_release()) and not io.exists("g/journal")

  Fs.free_bytes = 20_000
  accept_cells(test_folder(), field)
  expect_filled(single_release())
}

test "an init that's refused fills in nothing" {
  save_sparse(single_release())
  var grid = field, locks = List<io.Lock>()
  match each(0..6) {
    0 => io.save("g/journal", "")
    1 => io.save("g/scratch", "")
    2 => grid.height += 1
    3 => io.save("g/probe-log-1", "")
    4 => io.save("g/probe-log-2", "")
    else => locks.push(test_folder().lock(shared: false))
  }

  free_bytes = Fs.free_bytes
  expect accept_cells(test_folder(), grid) fails FolderError(_)
  expect Fs.free_bytes == free_bytes
}

test "an init whose last sync fails leaves no journal" {
  save_sparse(single_release())
  Fs.syncs_before_failure = 4  // Two of the cells, the folder's, and the journal's own.
  expect accept_cells(test_folder(), field) fails io.Error(_)
  expect not io.exists("g/journal")
}

// A whole init makes fewer calls on the disk than this.
const max_init_calls = 60

test "whichever call fails, init keeps the values, and either fails with no journal or is done" {
  save_sparse(single_release())
  calls = each(0..=max_init_calls)
  Fs.failing_calls = [calls]
  var has_failed = false
  accept_cells(test_folder(), field) catch io.Error(_) { has_failed = true }
  if calls == max_init_calls { expect not Fs.failing_calls.is_empty() }
  Fs.failing_calls = []

  expect io.exists("g/journal") == not has_failed
  expect io.read("g/cells") == plain.file_bytes(single_release())
  if not has_failed { expect_filled(single_release()) }
}
