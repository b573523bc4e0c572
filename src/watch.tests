import system { FakeDisk }
import ./geometry { Dimensions }
import ./grids { printed, test_folder }
import ./init
import ./plain
import ./probe_log { Damaged }

with Fs, Disk, FileInfo, FileControl = FakeDisk.new()

fn make_grid() {
  Fs.files["g/cells"] = plain.file_bytes(plain.noise(6, 1))
  init.accept_cells(test_folder(), Dimensions { width: 3, height: 2 })
}

// Gives the grid a probe for each name.
fn watch_names(names: [Text], should_clear: Bool = false) {
  Fs.files["list"] = copy names.map(name => "{name} 2 1 1\n").join("").bytes
  replace_list(test_folder(), "list", should_clear)
}

fn watched_names() -> List<Text> {
  mark = journal_file.load_by_handle(test_folder()).mark else return []
  var log = Log.open_to_read(test_folder(), mark)
  log.check_recent()
  log.current_probes().map(probe => probe.name)
}

fn first_lines(names: [Text]) -> Text {
  value = plain.noise(6, 1)[5]
  plain.heading + names.map(name => "0,{name},{value}\n").join("")
}

test "each list replaces the last, and only one log is kept" {
  make_grid()
  lists: List<List<Text>> = [["a", "b"], ["c"], [], ["d"]]
  for names in lists {
    watch_names(names, each(false, true))
    Disk.restart(0)
    expect watched_names() == names and io.list_names("g").size <= 3
  }
}

test "an empty list that clears leaves the grid as if it had never been watched" {
  make_grid()
  journal = io.read("g/journal")
  watch_names(["a"])
  watch_names([], true)
  expect io.list_names("g") == ["cells", "journal"] and io.read("g/journal") == journal
}

test "the longest list is kept" {
  make_grid()
  names = List.filled_by(1000, index => index.zero_pad(32))
  watch_names(names)
  expect watched_names() == names and printed(1000) == first_lines(names)
}

// A whole watch makes fewer disk changes than this.
const max_changes = 25

test "a watch is all or nothing, through a disk error and then a power cut in the next" {
  set_time_limit(120s)
  make_grid()
  watch_names(["a"])
  should_clear = each(false, true)
  changes = each(0..=max_changes)
  Fs.failing_changes = [changes]
  watch_names(["b"], should_clear) catch io.Error(_) {}
  if changes == max_changes { expect not Fs.failing_changes.is_empty() }
  Fs.failing_changes = []

  Disk.garbles_torn_writes = true
  Disk.power_loss_after = each(0..=max_changes)
  var is_done = true
  watch_names(["c"], should_clear) catch io.Error(_) { is_done = false }
  Disk.restart(each(0..3))
  [name] = watched_names() else panic("each list has one probe")
  expect name == "c" or not is_done

  // The list that counts has its reading, and no list after it has one.
  histories: List<List<Text>> = if should_clear {
    [[name]]
  } else {
    [["a"], ["a", "b"], ["a", "c"], ["a", "b", "c"]]
  }

  expect histories.any(names => names.last() == name and printed() == first_lines(names))
  expect io.read("g/cells") == plain.file_bytes(plain.noise(6, 1))
}

test "a watch that's repeated after an error or a power cut gives each reading once" {
  make_grid()
  watch_names(["a"])
  (should_clear, is_power_cut, changes) =
    (each(false, true), each(false, true), each(0..=max_changes))
  if is_power_cut { Disk.power_loss_after = changes } else { Fs.failing_changes = [changes] }
  watch_names(["b", "a"], should_clear) catch io.Error(_) {}
  Fs.failing_changes = []
  if is_power_cut { Disk.restart(each(0..3)) }

  watch_names(["b", "a"], should_clear)
  Disk.restart(0)
  expect printed() == first_lines(if should_clear { ["b", "a"] } else { ["a", "b"] })
}

test "a watch that can't read the cells changes nothing, not even what a stopped one left" {
  make_grid()
  watch_names(["a"])
  io.open_to_write("g/probe-log-1").add("left over")
  io.save("g/probe-log-2", "left over")
  Fs.files["list"] = copy "b 0 0 1\nc 1 0 1\nd 2 1 1\n".bytes
  (files, should_clear) = (copy Fs.files, each(false, true))

  // Each call in turn fails, until that's one that changes the disk.
  var errors_on_cells = 0
  for calls in 0..100 {
    changes_before = Disk.changes_tried
    Fs.failing_calls = [calls]
    replace_list(test_folder(), "list", should_clear) catch io.Error(error) {
      if "{error}".contains("g/cells") {
        errors_on_cells += 1
        expect Fs.files == files and Disk.changes_tried == changes_before
      }
    }

    if Fs.files != files { break }
  }

  expect errors_on_cells >= 4  // It opens them, and reads three.
}

test "a list is judged by the grid that's there once it has ended" {
  Fs.files["list"] = copy "a 2 1 1\n\nb 3 1 1\n".bytes
  listed = probes.read_list("list", Dimensions { width: 4, height: 2 })
  expect probes.place(listed, Dimensions { width: 4, height: 2 }).size == 2
  expect probes.place(listed, Dimensions { width: 3, height: 2 }) fails probes.BadLine {
    number: 3,
    problem: :bad_cell,
  }
}

test "a busy grid is refused as busy, whatever its journal says" {
  make_grid()
  match each(0..3) {
    0 => io.remove("g/journal")
    1 => io.save("g/journal", "damaged")
    else => {}
  }

  _held = io.lock("g/cells")
  expect watch_names(["a"]) fails FolderError.busy
}

test "a damaged log is refused until it's cleared" {
  make_grid()
  watch_names(["a"])
  watch_names(["b"])
  var stored = io.read("g/probe-log-1")
  at = each(0..stored.size)
  match each(0..3) {
    0 => io.remove("g/probe-log-1")
    1 => io.save("g/probe-log-1", stored[..at])
    else => {
      stored[at] ^= 0x40
      io.save("g/probe-log-1", stored)
    }
  }

  expect watch_names(["c"]) fails Damaged {}
  watch_names(["c"], true)
  expect watched_names() == ["c"]
}
