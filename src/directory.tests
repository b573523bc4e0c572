import file_details
import system { FakeDisk }
import ./grids { test_folder }

with Fs, Disk, FileInfo, FileControl = FakeDisk.new()

// Both folders have the files journal and sub/data, which hold the folder's name.
fn make_folders() {
  for folder in ["g", "other"] {
    for name in ["journal", "sub/data"] { Fs.files["{folder}/{name}"] = copy folder.bytes }
  }
}

fn swap_folders() {
  io.rename("g", "moved")
  io.rename("other", "g")
}

test "a file's path has its name" {
  for file in GridFile.all { expect file.path_in("g").display() == "g/{file.file_name}" }
}

test "its files are its own, after another folder has taken its name" {
  make_folders()
  dir = test_folder()
  swap_folders()
  expect dir.read(:journal) == "g".bytes
  dir.save(:journal, "saved")
  dir.open_to_write(:scratch, create: true).add("added")
  expect io.read_text("moved/journal") == "saved" and io.read_text("moved/scratch") == "added"

  dir.remove(:journal)
  expect io.list_names("moved") == ["scratch", "sub"] and io.list_names("g") == ["journal", "sub"]
  expect io.read_text("g/journal") == "other"
}

test "a link inside it is followed, and stays a link" {
  make_folders()
  file_details.make_symlink("sub", "g/hop")
  target = each<Path>("sub/data", "hop/data", "../g/sub/data", "/here/g/sub/data")
  file_details.make_symlink(target, "g/cells")
  expect test_folder().read(:cells) == "g".bytes and test_folder().open(:cells).name == "g/cells"

  test_folder().save(:cells, "saved")
  test_folder().open_to_write(:cells, create: false).add(", added")
  expect io.read_text("g/sub/data") == "saved, added"
}

test "a link never leads to another folder's file, or goes by another folder's link" {
  make_folders()
  file_details.make_symlink("../other/journal", "g/scratch")
  expect test_folder().read(:scratch) fails io.Error { reason: :denied, .. }

  file_details.make_symlink("journal", "g/cells")
  if each(false, true) { file_details.make_symlink("sub/data", "other/cells") }
  dir = test_folder()
  swap_folders()
  expect dir.read(:cells) fails io.Error { reason: :changed, .. }
}
