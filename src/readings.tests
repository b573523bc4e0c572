// Most of these tests give the recorder made-up values, with no pass. The cell that watch reads
// is 0.
import file_details
import system { FakeDisk }
import ./geometry { Dimensions }
import ./grids { printed, test_folder }
import ./plain
import ./recorder { Recorder }
import ./scenes { make_scene }
import ./tiling { max_step }
import ./watch

with Fs, Disk, FileInfo, FileControl = FakeDisk.new()

const grid = Dimensions { width: 1, height: 1 }

fn make_grid(step: Step) {
  Fs.files["g/cells"] = plain.file_bytes([0])
  journal_file.save(test_folder(), :even(grid, step), none)
}

fn made_up(probe: Int, step: Int) -> u32 { u32.wrap(step) *% 2_654_435_761 +% u32(probe) }

fn watch_every(intervals: [Int]) {
  lines = List.filled_by(intervals.size, probe => "p{probe} 0 0 {intervals[probe]}\n")
  Fs.files["list"] = copy lines.join("").bytes
  watch.replace_list(test_folder(), "list", false)
}

// Records the next steps, last probe first, and journals them as the grid's if `is_finished`.
fn record(steps: Size, is_finished: Bool = true) {
  found = journal_file.load_by_handle(test_folder())
  from_step = found.entry.finished_step()
  var log = Log.open_to_add(test_folder(), found.mark else panic("the grid is watched"))
  list = log.current_probes()
  var recorder = Recorder(log, list, from_step)
  for probe in reverse 0..list.size {
    values = List.filled_by(steps, done => made_up(probe, from_step + done + 1))
    for done in 0..steps by 5 { recorder.add(probe, done, values[done..].first_items(5)) }
  }

  recorder.sync()
  journal_file.save(
    test_folder(),
    :even(grid, from_step + if is_finished { steps } else { 0 }),
    recorder.synced,
  )
}

fn due_lines(intervals: [Int], from_step: Int, steps: Int) -> Text {
  var lines = ""
  for step in from_step + 1..=from_step + steps {
    for probe, interval in intervals {
      if step % interval == 0 { lines.add("{step},p{probe},{made_up(probe, step)}\n") }
    }
  }

  lines
}

// Adds the lines that watch takes, unless they're there already.
fn add_first_lines(edit lines: Text, intervals: [Int], step: Int) {
  for probe, interval in intervals {
    start = "{step},p{probe},"
    if step % interval == 0 and not lines.contains("\n{start}") { lines.add("{start}0\n") }
  }
}

type Few = Int where 0 <= it <= 4
type Steps = Int where 0 <= it <= 30

// A first attempt at each pass takes `tried` steps, and is stopped.
data Watching { intervals: [Few; 4], count: Few, passes: [(Steps, Steps); 2] }

test "each reading that's due is printed once, in order, whatever the size of a batch" (
  watchings: [Watching; 3],
  start: u16,
  room: Steps,
) {
  make_grid(start)
  var step = Int(start), expected = "step,probe,value\n"
  for Watching { intervals, count, passes } in watchings {
    list = intervals[..count].map(choice => [1, 2, 3, 17, max_step][choice])
    watch_every(list)
    add_first_lines(edit expected, list, step)
    if journal_file.load_by_handle(test_folder()).mark is none { continue }

    for (tried, steps) in passes {
      record(min(tried, steps), is_finished: false)
      expect printed(4 + room) == expected

      record(steps)
      expected.add(due_lines(list, step, steps))
      step += steps
    }
  }

  expect printed(4 + room) == expected
}

test "a thousand probes fill many records, up to the last step" {
  intervals = List.filled_by(1000, probe => [1, 1, 7, max_step][probe % 4])
  make_grid(max_step - 70)
  watch_every(intervals)
  record(70)
  var expected = "step,probe,value\n"
  add_first_lines(edit expected, intervals, max_step - 70)
  expect printed(each(20_000, batch_readings)) == expected + due_lines(intervals, max_step - 70, 70)
}

test "a list's first values come after the earlier list's readings, and before its own" {
  make_grid(0)
  watch_every([2])
  record(2)

  var log = Log.open_to_add(
    test_folder(),
    journal_file.load_by_handle(test_folder()).mark else panic("the grid is watched"),
  )
  probes = ["z", "unread", "a"].map(name => Probe { name, x: 0, y: 0, interval: 3 })
  log.add_list(ProbeList { from_step: 2, probes, first_values: [u32.max_value(), none, 0] })
  journal_file.save(test_folder(), :even(grid, 2), log.mark)
  expect printed(batch_readings).ends_with("\n2,p0,{made_up(0, 2)}\n2,z,4294967295\n2,a,0\n")

  before = printed(batch_readings)
  record(1)
  expect printed(batch_readings)
    == "{before}3,z,{made_up(0, 3)}\n3,unread,{made_up(1, 3)}\n3,a,{made_up(2, 3)}\n"
}

test "a reading that's due but isn't in the log is reported" {
  make_grid(0)
  watch_every([1, 2])
  record(4)
  journal_file.save(test_folder(), :even(grid, 5), journal_file.load_by_handle(test_folder()).mark)
  expect printed(each(2, 100)) fails Damaged {}
}

test "any byte that's changed or cut off is reported, after no wrong line" {
  make_grid(0)
  for intervals in [[1, 2], [3, 1]] {
    watch_every(intervals)
    for _ in 0..2 { record(3) }
  }

  expected = printed(batch_readings)
  var stored = io.read("g/probe-log-1"), text = ""
  at = each(0..stored.size)
  if each(false, true) { stored.truncate(at) } else { stored[at] ^= each(u8(1), 0x80) }
  Fs.files["g/probe-log-1"] = stored

  expect print(test_folder(), lines => text.add(lines.utf8_lossy()), 4) fails Damaged {}
  expect expected.starts_with(text) and (text == "" or text.ends_with("\n"))
}

test "readings needs only permission to read" {
  scene = make_scene(:tiles)
  scene.run()
  for name in io.list_names("g") { file_details.chmod("g/{name}", 0o444) }
  file_details.chmod("g", 0o555)
  scene.expect_finished()
}
