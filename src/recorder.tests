// These tests take passes with probes, in tiles and in bands, and stop them at each disk change.
import sim
import system { FakeDisk }
import tasks
import ./banding { Banding }
import ./engine { Request }
import ./geometry { Dimensions }
import ./grids { printed, run_until_error, run_until_power_cut, test_folder }
import ./journal_file
import ./plain
import ./probe_log { Damaged }
import ./scenes { Method, Scene, begin_in_bands, make_scene, max_changes, roomy }
import ./watch

with Fs, Disk, FileInfo, FileControl = FakeDisk.new()

type Few = Int where 1 <= it <= 4
type SmallSide = Int where 1 <= it <= 24
type Extra = Int where 0 <= it <= 150

test "a pass with any bands takes the plain calculation's readings" (
  depths: (SmallSide, SmallSide),
  extra_width: Extra,
  height: SmallSide,
  sizes: (Few, Few, Few),
  bits: plain.Bits,
  outlier: (u16, u32),
) {
  steps = depths.0 + depths.1 - 1
  grid = Dimensions { width: steps + extra_width, height }
  var start = plain.narrow_noise(grid.width * height, bits, outlier.0)
  start[Int(outlier.0) % start.size] = outlier.1

  (piece_rows, pieces, workers) = sizes
  bare = Banding {
    grid,
    steps,
    piece_rows,
    band_pieces: max(pieces, 3 - piece_rows),
    workers,
    ring_bytes: 0,
  }

  scene = Scene(start, grid, start.size.ceil_div(150), Request { to_step: steps, limits: roomy })
  begin_in_bands(Banding { ..bare, ring_bytes: bare.least_ring_bytes() + extra_width })
  scene.run()
  scene.expect_finished()
}

type Interval = Int where 1 <= it <= 70

test "probes at any intervals are read in long passes, from any step" (
  intervals: [Interval; 6],
  first_steps: Interval,
  shape: Few,
) {
  // The first goes in bands, and the others in tiles whose sweeps take 1, 3 or 16 steps.
  (width, height) = [(512, 70), (5, 3), (3, 70), (1, 490)][shape - 1]
  var scene = Scene(
    plain.noise(width * height, 1),
    Dimensions { width, height },
    (width * height).ceil_div(6),
    Request { to_step: first_steps, limits: roomy },
  )

  for at, edit probe in scene.list { probe.interval = intervals[at] }
  Fs.files["list"] = copy plain.list_text(scene.list).bytes
  watch.replace_list(test_folder(), "list", true)
  scene.run()
  scene.request.to_step += 35
  scene.run()
  scene.expect_finished()
}

test "the tests below reach every change of both passes" {
  method = each(Method.all)
  scene = make_scene(method)
  changes_before = Disk.changes_tried
  scene.run()
  expect max_changes(method) / 2 < Disk.changes_tried - changes_before < max_changes(method)
}

test "after a power cut at any change, each reading comes once its pass is finished" {
  set_time_limit(120s)
  method = each(Method.all)
  scene = make_scene(method)
  run_until_power_cut(scene.request, each(0..max_changes(method)), each(0..3))
  scene.expect_readings_of_finished_passes()

  scene.run()
  Disk.restart(0)
  scene.expect_finished()
}

// With so many probes, the log keeps reaching new blocks of the disk, which a failed sync spoils.
test "after an error at any change, and perhaps a power cut in the next run, no reading is lost" {
  set_time_limit(120s)
  method = each(Method.all)
  scene = make_scene(method, 2)
  changes = each(0..max_changes(method))
  run_until_error(scene.request, changes)
  if each(false, true) { run_until_power_cut(scene.request, changes % 23, changes) }
  scene.expect_readings_of_finished_passes()

  scene.run()
  Disk.restart(0)
  scene.expect_finished()
}

test "once a write of readings has failed, no thread gets a mark to journal" {
  _ = make_scene(:tiles)
  var log = Log.open_to_add(
    test_folder(),
    journal_file.load_by_handle(test_folder()).mark else panic("the grid is watched"),
  )
  list = log.current_probes()
  var recorder = Recorder(log, list, 0)
  recorder.add(0, 0, [7])
  Fs.failing_changes = [0]
  for _ in 0..2 { expect recorder.flush() fails io.Error(_) }
}

test "readings survive errors, power cuts and new limits, with the threads in any order" (
  method: Method,
  stops: [(u8, Bool); 4],
) {
  var scene = make_scene(method)
  simulate(only: [], () => {
    for (changes, is_power_cut) in stops {
      if is_power_cut {
        run_until_power_cut(scene.request, changes % 64, Sim.below(10))
      } else {
        run_until_error(scene.request, changes % 64)
      }

      scene.expect_readings_of_finished_passes()
    }
  })

  scene.request = Request { to_step: 11, limits: roomy, max_steps_per_pass: 4 }
  scene.run()
  scene.expect_finished()
}

type Harm = removed | cut_short | changed | made_a_folder

// Harms the part of the log that counts.
fn harm_log(harm: Harm, position: Size) {
  mark = journal_file.load_by_handle(test_folder()).mark else panic("the grid is watched")
  var stored = io.read("g/probe-log-1")
  io.remove("g/probe-log-1")
  match harm {
    :removed => {}
    :cut_short => io.save("g/probe-log-1", stored[..position % mark.size])
    :changed => {
      stored[position % mark.size] ^= 0x40
      io.save("g/probe-log-1", stored)
    }
    :made_a_folder => io.make_folders("g/probe-log-1")
  }
}

test "a run that finds damage ends any pass and begins none, until the log is cleared" (
  method: Method,
  changes: u16,
  harm: Harm,
  position: u16,
  changes_after: u8,
) {
  var scene = make_scene(method)
  run_until_power_cut(scene.request, Int(changes) % max_changes(method), 0)
  step = match journal_file.load_by_path("g") {
    :even(_, step) => step
    :in_tiles(pass) => pass.to_step
    :in_bands(pass) => pass.to_step
  }

  harm_log(harm, position)
  expect printed() fails Damaged {}
  run_until_power_cut(scene.request, changes_after % 64, 0) catch Damaged(_) { Disk.restart(0) }
  for _ in 0..2 {
    expect scene.run() fails Damaged {}
    expect printed() fails Damaged {}
    scene.expect_grid(step)
    expect not io.exists("g/scratch")
  }

  watch.replace_list(test_folder(), "list", true)
  scene.request = Request { to_step: step + 3, limits: roomy }
  scene.run()
  scene.expect_grid(step + 3)
  expect printed()
    == plain.heading + plain.readings(scene.start, scene.width, scene.list, step, step + 3)
}

test "a log that's put back is only trusted if no pass went on without it" {
  scene = make_scene(:tiles)
  is_uneven = each(false, true)
  if is_uneven { run_until_power_cut(scene.request, 80, 0) }
  io.rename("g/probe-log-1", "kept")
  expect scene.run() fails Damaged {}

  io.rename("kept", "g/probe-log-1")
  if is_uneven {
    expect scene.run() fails Damaged {}
    expect printed() fails Damaged {}
  } else {
    scene.run()
    scene.expect_finished()
  }
}

test "a log that's lost at any moment of a pass stops the run after that pass" {
  method = each(Method.all)
  scene = make_scene(method)
  changes = Disk.changes_tried + each(20..120)
  expect tasks.all(
    () => scene.run(),
    () => {
      while Disk.changes_tried < changes { _ = tasks.sleep(100us) }
      io.remove("g/probe-log-1", durable: false)
    },
  ) fails Damaged {}
  scene.expect_grid(if method is :tiles { 2 } else { 5 })
}

test "so does a log that's lost just as a pass begins" {
  method = each(Method.all)
  scene = make_scene(method)
  expect engine.run(test_folder(), scene.request, _ => io.remove("g/probe-log-1")) fails Damaged {}
  scene.expect_grid(if method is :tiles { 2 } else { 5 })
}

test "another grid's log isn't taken for this one's, though it has the same size" {
  scene = make_scene(:tiles)
  scene.run()
  other = io.read("g/probe-log-1")
  io.remove_tree("g")

  grid = Dimensions { width: 12, height: 13 }
  Scene(scene.start.map(cell => cell ^ 0x100), grid, 11, scene.request).run()
  expect io.read("g/probe-log-1").size == other.size
  io.save("g/probe-log-1", other)
  expect printed() fails Damaged {}
}

test "a run that fills the disk keeps no readings that don't count, and can be resumed" {
  method = each(Method.all)
  scene = make_scene(method, 2)
  Fs.free_bytes = 97 * each(1..32)  // Any more would fit the whole run in tiles.
  expect scene.run() fails io.Error { reason: :full, .. }
  expect io.read("g/probe-log-1").size == journal_file.load_by_handle(test_folder()).mark?.size
  scene.expect_readings_of_finished_passes()

  Fs.free_bytes = 1 << 20
  scene.run()
  scene.expect_finished()
}

test "readings that a killed run left on a full disk don't keep out the next" {
  scene = make_scene(:tiles)
  io.open_to_write("g/probe-log-1").add(List.filled(20_000, u8(7)))
  Fs.free_bytes = 0
  scene.run()
  scene.expect_finished()
}

test "readings beside a run and a watch that clears prints whole passes, and keeps neither out" {
  scene = make_scene(each(Method.all))
  last_step = scene.request.to_step
  spans = List.filled_by(last_step + 1, step => (0, Int(step))) + [(last_step, last_step)]
  lines = spans.map(((from_step, to_step)) => {
    plain.heading + plain.readings(scene.start, scene.width, scene.list, from_step, to_step)
  })

  simulate(only: [], () => {
    _ = tasks.all(
      () => {
        for _ in 0..40 {
          expect lines.has(printed())
          _ = tasks.sleep(5ms)
        }
      },
      () => {
        scene.run()
        for _ in 0..3 { watch.replace_list(test_folder(), "list", true) }
      },
    )
  })
}
