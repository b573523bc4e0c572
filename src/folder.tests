import file_details
import sim
import system { FakeDisk }
import tasks
import ./engine { Request }
import ./grids { folder_at, run_quietly, test_folder }
import ./plain
import ./planner { Limits }
import ./watch

with Fs, Disk, FileInfo, FileControl = FakeDisk.new()

// Saves g/cells with a hole in place of each 512 bytes of zeros. No real disk has smaller holes.
fn save_sparse(cells: [u32]) {
  io.make_folders("g")
  file = io.open_to_write("g/cells")
  file.resize(cell_bytes * cells.size)
  for at in 0..cells.size by 128 {
    block = cells[at..].first_items(128)
    if block.any(cell => cell != 0) { file.write_at(cell_bytes * at, plain.file_bytes(block)) }
  }
}

const field = Dimensions { width: 64, height: 41 }
const request = Request { to_step: 2, limits: Limits { memory: 8000, scratch: 8000 } }

// It's in the last row of the disk's first block, so it spreads into the second.
fn single_release() -> List<u32> {
  List.filled_by(field.width * field.height, at => if at == 15 * 64 + 9 { 8000 } else { u32(0) })
}

fn stepped_bytes() -> List<u8> {
  plain.file_bytes(plain.after(single_release(), field.width, 2))
}

fn expect_stepped() {
  expect load_journal("g") == :even(field, 2)
  expect io.read("g/cells") == stepped_bytes()
}

// A whole run makes fewer disk changes than this.
const max_changes = 150

test "a sparse grid's run needs no disk beyond its scratch space" {
  save_sparse(single_release())
  init(test_folder(), field)
  changes_before = Disk.changes_tried
  Fs.free_bytes = request.limits.scratch
  run_quietly(request)
  expect_stepped()
  expect Disk.changes_tried - changes_before < max_changes
}

test "a sparse grid is right after a disk error at any change, a second run and a restart" {
  set_time_limit(120s)
  save_sparse(single_release())
  init(test_folder(), field)
  Fs.failing_changes = [each(0..max_changes)]
  run_quietly(request) catch io.Error(_) {}
  Fs.failing_changes = []

  run_quietly(request)
  Disk.restart(0)
  expect_stepped()
}

// Whether every byte is durably in a place of its own: after a power cut, the cells are as they
// were, and can be overwritten on a full disk.
fn expect_filled(cells: [u32]) {
  Disk.restart(0)
  expect io.read("g/cells") == plain.file_bytes(cells)
  Fs.free_bytes = 0
  io.open_to_write("g/cells").write_at(0, List.filled(cell_bytes * cells.size, u8(1)))
}

type RowSize = Int where 1 <= it <= 3000
type Byte = Int where 0 <= it <= 3

test "init gives any cells their place, and writes only over zeros" (
  width: RowSize,
  releases: List<(u16, u8, Byte)>,
) {
  var cells = List.filled(width, u32(0))
  for (place, value, byte) in releases { cells[Int(place) % width] = u32(value) << (8 * byte) }
  save_sparse(cells)
  own_writes = Disk.write_at.calls.size
  inode = io.open("g/cells").stat().inode

  init(test_folder(), Dimensions { width, height: 1 })
  for call in Disk.write_at.calls[own_writes..] {
    if call.args.data == io.read("g/journal") { continue }
    expect plain.file_bytes(cells)[call.args.at..][..call.args.data.size].all(byte => byte == 0)
  }

  expect io.open("g/cells").stat().inode == inode
  expect_filled(cells)
}

test "init can be repeated once a full disk has room" {
  save_sparse(single_release())
  Fs.free_bytes = each(0, 1, 3584, 5000, 9983, 9984)  // The holes take 9,984 bytes.
  expect init(test_folder(), field) fails io.Error { reason: :full, .. }
  Disk.restart(0)
  expect Fs.files["g/cells"] == plain.file_bytes(single_release()) and not io.exists("g/journal")

  Fs.free_bytes = 20_000
  init(test_folder(), field)
  expect_filled(single_release())
}

test "an init that's refused fills in nothing" {
  save_sparse(single_release())
  var grid = field, locks = List<io.Lock>()
  match each(0..6) {
    0 => io.save("g/journal", "")
    1 => io.save("g/scratch", "")
    2 => grid.height += 1
    3 => io.save("g/probe-log-1", "")
    4 => io.save("g/probe-log-2", "")
    else => locks.push(lock(test_folder()))
  }

  free_bytes = Fs.free_bytes
  expect init(test_folder(), grid) fails FolderError(_)
  expect Fs.free_bytes == free_bytes
}

test "an init whose last sync fails leaves no journal" {
  save_sparse(single_release())
  Fs.syncs_before_failure = 4  // Two of the cells, the folder's, and the journal's own.
  expect init(test_folder(), field) fails io.Error(_)
  expect not io.exists("g/journal")
}

// A whole init makes fewer calls on the disk than this.
const max_init_calls = 60

test "whichever call fails, init keeps the values, and either fails with no journal or is done" {
  save_sparse(single_release())
  calls = each(0..=max_init_calls)
  Fs.failing_calls = [calls]
  var has_failed = false
  init(test_folder(), field) catch io.Error(_) { has_failed = true }
  if calls == max_init_calls { expect not Fs.failing_calls.is_empty() }
  Fs.failing_calls = []

  expect io.exists("g/journal") == not has_failed
  expect io.read("g/cells") == plain.file_bytes(single_release())
  if not has_failed { expect_filled(single_release()) }
}

// Makes the grid g, and a folder h with a hard link to its cells and a copy of its journal.
fn make_linked_grids() {
  save_sparse(single_release())
  init(test_folder(), field)
  io.make_folders("h")
  file_details.make_hard_link("g/cells", "h/cells")
  io.copy_file("g/journal", "h/journal")
}

test "of two runs at once on the same cells, from two folders, one is refused" {
  make_linked_grids()
  (in_g, in_h) = tasks.all(() => is_run_let_in("g"), () => is_run_let_in("h"))
  expect in_g != in_h
  expect io.read("g/cells") == stepped_bytes()
}

fn is_run_let_in(path: Path) -> Bool {
  _ = engine.run(folder_at(path), request, _ => { _ = tasks.sleep(1s) }) catch FolderError.busy {
    return false
  }

  true
}

type Attempt = init | run | show | watch

fn try_command(attempt: Attempt, path: Path) {
  match attempt {
    :init => init(folder_at(path), field)
    :run => run_quietly(request, path)
    :show => show(folder_at(path), _ => {})
    :watch => watch.replace_list(folder_at(path), "/dev/null", false)
  }
}

test "a lock on the cells keeps out every command, but for a show beside a shared one" {
  sim.set_max_delay(0ms)  // So any time that passes is a wait for the lock.
  (attempt, shared) = (each(Attempt.all), each(false, true))
  save_sparse(single_release())
  if attempt is not :init { init(test_folder(), field) }
  held = io.lock("g/cells", shared: shared)
  if shared and attempt is :show { return try_command(attempt, "g") }

  (files, free_bytes, began) = (copy Fs.files, Fs.free_bytes, Clock.monotonic())
  expect try_command(attempt, "g") fails FolderError.busy
  expect Fs.files == files and Fs.free_bytes == free_bytes and Clock.monotonic() == began

  _ = take held
  try_command(attempt, "g")
}

test "a run keeps out every command from another folder, in each of its passes" {
  make_linked_grids()
  attempt = each(Attempt.all)
  if attempt is :init { io.remove("h/journal") }
  _ = engine.run(test_folder(), Request { ..request, max_steps_per_pass: 1 }, _ => {
    expect try_command(attempt, "h") fails FolderError.busy
  })

  expect_stepped()
}

test "a show keeps out a run from another folder, but not a show" {
  make_linked_grids()
  show(test_folder(), _ => {
    expect run_quietly(request, "h") fails FolderError.busy
    show(folder_at("h"), _ => {}) catch FolderError(refusal) { panic("{refusal}") }
  })
}

test "show needs only permission to read" {
  save_sparse(single_release())
  init(test_folder(), field)
  file_details.chmod("g/cells", 0o444)
  file_details.chmod("g/journal", 0o444)
  file_details.chmod("g", 0o555)
  try_command(:show, "g")
}
