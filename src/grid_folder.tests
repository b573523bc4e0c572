import file_details
import system { FakeDisk }
import tasks
import ./grids { test_folder }
import ./scenes { Method, make_scene, max_changes }
import ./watch

with Fs, Disk, FileInfo, FileControl = FakeDisk.new()

// Both folders have the files journal and sub/data, which hold the folder's name.
fn make_folders() {
  for folder in ["g", "other"] {
    for name in ["journal", "sub/data"] { Fs.files["{folder}/{name}"] = copy folder.bytes }
  }
}

fn swap_folders() {
  io.rename("g", "moved")
  io.rename("other", "g")
}

test "a file's path has its name" {
  for file in GridFile.all { expect file.path_in("g").display() == "g/{file.file_name}" }
}

test "its files are its own, after another folder has taken its name" {
  make_folders()
  folder = test_folder()
  swap_folders()
  expect folder.read(:journal) == "g".bytes
  folder.save(:journal, "saved")
  folder.open_to_write(:scratch, create: true).add("added")
  expect io.read_text("moved/journal") == "saved" and io.read_text("moved/scratch") == "added"

  folder.remove(:journal)
  expect io.list_names("moved") == ["scratch", "sub"] and io.list_names("g") == ["journal", "sub"]
  expect io.read_text("g/journal") == "other"
}

test "a link inside it is followed, and stays a link" {
  make_folders()
  file_details.make_symlink("sub", "g/hop")
  target = each<Path>("sub/data", "hop/data", "../g/sub/data", "/here/g/sub/data")
  file_details.make_symlink(target, "g/cells")
  expect test_folder().read(:cells) == "g".bytes and test_folder().open(:cells).name == "g/cells"

  test_folder().save(:cells, "saved")
  test_folder().open_to_write(:cells, create: false).add(", added")
  expect io.read_text("g/sub/data") == "saved, added"
}

test "a link never leads to another folder's file, or goes by another folder's link" {
  make_folders()
  file_details.make_symlink("../other/journal", "g/scratch")
  expect test_folder().read(:scratch) fails io.Error { reason: :denied, .. }

  file_details.make_symlink("journal", "g/cells")
  if each(false, true) { file_details.make_symlink("sub/data", "other/cells") }
  folder = test_folder()
  swap_folders()
  expect folder.read(:cells) fails io.Error { reason: :changed, .. }
}

fn files_of(path: Path) -> List<List<u8>> {
  io.list_names(path).map(name => concat([name, io.read("{path}/{name}")]))
}

fn swap_grids() {
  for (from, to) in [("g", "spare"), ("other", "g"), ("spare", "other")] {
    io.rename("./{from}", "./{to}", durable: false)
  }
}

test "a command keeps to its grid, at whichever change another grid takes its name" {
  set_time_limit(120s)
  make_scene(:bands, 7).run()
  io.rename("g", "other")
  untouched = files_of("other")

  (method, is_run) = each((Method.tiles, true), (Method.bands, true), (Method.tiles, false))
  scene = make_scene(method)
  changes = Disk.changes_tried + each(1..if is_run { max_changes(method) } else { 20 })
  _ = tasks.all(
    () => if is_run { scene.run() } else { watch.replace_list(test_folder(), "list", true) },
    () => {
      give_up_at = Clock.monotonic() + 1s  // The command may make fewer changes than that.
      while Disk.changes_tried < changes and Clock.monotonic() < give_up_at {
        _ = tasks.sleep(100us)
      }

      swap_grids()
    },
  )

  expect files_of("g") == untouched
  swap_grids()
  if not is_run { scene.run() }
  scene.expect_finished()
}
