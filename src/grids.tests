// Helpers for the tests that keep a grid on a fake disk, in the folder g unless they name another.
import io
import system { FakeDisk }
import ./engine { Request }
import ./grid_folder { GridFolder }
import ./readings

with Fs, Disk, FileInfo, FileControl = FakeDisk.new()

pub fn folder_at(path: Path) -> GridFolder { GridFolder.open_to_edit(path) }
pub fn test_folder() -> GridFolder { folder_at("g") }

pub fn run_quietly(request: Request, path: Path = "g") {
  _ = engine.run(folder_at(path), request, _ => {})
}

// Runs until the disk fails one change, after this many.
pub fn run_until_error(request: Request, changes: Int) {
  Fs.failing_changes = [changes]
  run_quietly(request) catch io.Error(_) {}
  Fs.failing_changes = []
}

pub fn run_until_power_cut(request: Request, changes: Int, seed: Int) {
  Disk.garbles_torn_writes = true
  Disk.power_loss_after = changes
  run_quietly(request) catch io.Error(_) {}
  Disk.restart(seed)
}

// What `readings` prints, if it holds this many at once.
pub fn printed(most_held: Size = 5000) -> Text {
  var text = ""
  readings.print(test_folder(), lines => text.add(lines.utf8_lossy()), most_held)
  text
}
