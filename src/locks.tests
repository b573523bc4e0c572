import file_details
import sim
import system { FakeDisk }
import tasks
import ./engine { Request }
import ./grids { folder_at, run_quietly, test_folder }
import ./init
import ./show
import ./sparse_grid { expect_stepped, field, request, save_sparse, single_release, stepped_bytes }
import ./watch

with Fs, Disk, FileInfo, FileControl = FakeDisk.new()

// Makes the grid g, and a folder h with a hard link to its cells and a copy of its journal.
fn make_linked_grids() {
  save_sparse(single_release())
  init.accept_cells(test_folder(), field)
  io.make_folders("h")
  file_details.make_hard_link("g/cells", "h/cells")
  io.copy_file("g/journal", "h/journal")
}

test "of two runs at once on the same cells, from two folders, one is refused" {
  make_linked_grids()
  (in_g, in_h) = tasks.all(() => is_run_let_in("g"), () => is_run_let_in("h"))
  expect in_g != in_h
  expect io.read("g/cells") == stepped_bytes()
}

fn is_run_let_in(path: Path) -> Bool {
  _ = engine.run(folder_at(path), request, _ => { _ = tasks.sleep(1s) }) catch FolderError.busy {
    return false
  }

  true
}

type Attempt = init | run | show | watch

fn try_command(attempt: Attempt, path: Path) {
  match attempt {
    :init => init.accept_cells(folder_at(path), field)
    :run => run_quietly(request, path)
    :show => show.print(folder_at(path), _ => {})
    :watch => watch.replace_list(folder_at(path), "/dev/null", false)
  }
}

test "a lock on the cells keeps out every command, but for a show beside a shared one" {
  sim.set_max_delay(0ms)  // So any time that passes is a wait for the lock.
  (attempt, shared) = (each(Attempt.all), each(false, true))
  save_sparse(single_release())
  if attempt is not :init { init.accept_cells(test_folder(), field) }
  held = io.lock("g/cells", shared: shared)
  if shared and attempt is :show { return try_command(attempt, "g") }

  (files, free_bytes, began) = (copy Fs.files, Fs.free_bytes, Clock.monotonic())
  expect try_command(attempt, "g") fails FolderError.busy
  expect Fs.files == files and Fs.free_bytes == free_bytes and Clock.monotonic() == began

  _ = take held
  try_command(attempt, "g")
}

test "a run keeps out every command from another folder, in each of its passes" {
  make_linked_grids()
  attempt = each(Attempt.all)
  if attempt is :init { io.remove("h/journal") }
  _ = engine.run(test_folder(), Request { ..request, max_steps_per_pass: 1 }, _ => {
    expect try_command(attempt, "h") fails FolderError.busy
  })

  expect_stepped()
}

test "a show keeps out a run from another folder, but not a show" {
  make_linked_grids()
  show.print(test_folder(), _ => {
    expect run_quietly(request, "h") fails FolderError.busy
    show.print(folder_at("h"), _ => {}) catch FolderError(refusal) { panic("{refusal}") }
  })
}

test "the folder is locked for as long as the cells are" {
  make_linked_grids()
  _ = engine.run(test_folder(), request, _ => expect_folder_is_locked())
  show.print(test_folder(), _ => expect_folder_is_locked())
}

fn expect_folder_is_locked() {
  expect test_folder().lock(shared: false) fails io.Error { reason: :busy, .. }
}
