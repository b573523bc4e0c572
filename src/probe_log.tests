import codec
import system { FakeDisk }
import ./geometry { max_side }
import ./grids { test_folder }
import ./probes { max_probes }
import ./tiling { max_step }

with Fs, Disk, FileInfo, FileControl = FakeDisk.new()

fn new_log() -> Log {
  io.make_folders("g")
  Log.create(test_folder(), 1)
}

fn row(name: Str, interval: Int, first_value: u32? = none) -> StoredRow {
  StoredRow { name, x: 0, y: 0, interval, first_value }
}

// An earlier build's list doesn't say where the one before it is.
fn Log.give(edit self, from_step: Step, rows: [StoredRow], is_linked: Bool = true) {
  (stored, list_at) = (StoredList { from_step, probes: rows }, @mark.size)
  if is_linked { return @add_list(stored.list()) }

  @add(list_kind, (edit body) => bytes.encode_to(stored, edit body))
  @mark.list_at = list_at
}

fn Log.add_filler(edit self, records: Int) {
  for _ in 0..records { @add_readings((edit body) => body.extend("readings")) }
}

fn Log.names_read(edit self, step: Step) -> List<Text> {
  var names = List<Text>()
  @each_probe_read(step, found => names.push(found.name))
  names.sorted()
}

test "a step's readings are those of the last run's list, and of the lists given since" {
  var log = new_log()
  expect log.names_read(0).is_empty()

  log.give(0, [row("replaced", 1, 5)])
  expect log.names_read(0) == ["replaced"]

  log.add_filler(2)
  log.give(4, [row("due", 3), row("not_due", 4, 5)], each(false, true))
  log.add_filler(each(0, 1, 3))
  expect log.names_read(6) == ["due"]

  log.give(6, [row("taken", 1, 0), row("not_taken", 1)], each(false, true))
  log.give(6, [], each(false, true))
  log.give(6, [row("last", 2, 9)])
  expect log.names_read(6) == ["due", "last", "taken"]
}

test "finding them reads none of a long history's readings" {
  var log = new_log()
  log.give(0, [row("a", 1)])
  log.add_filler(200)
  log.give(6, [row("b", 1, 0)])
  Fs.failing_calls = [20]
  expect log.names_read(6) == ["a", "b"]
}

test "the largest list fits in a record" {
  var log = new_log()
  largest = StoredRow { ..row("n".repeat(32), max_step, u32.max_value()), x: max_side, y: max_side }
  for _ in 0..2 { log.give(max_step, List.filled(max_probes, largest)) }
  expect log.current_probes() == List.filled(max_probes, largest.probe())
}

test "a list has the bytes that earlier builds gave it" {
  var log = new_log()
  log.give(6, [row("taken", 3, 500), row("not_due", 4)])
  expect codec.hex(Fs.files["g/probe-log-1"])
    == "2e0000000183b1651ab58eeda205df30a54b8e6a8badf8b24574616b656e0319f401"
      + "0000476e6f745f64756504e0000006e02e00000066e00faa"
}
