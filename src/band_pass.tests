import sim
import system { FakeDisk }
import ./engine { Refusal, Request }
import ./geometry { Dimensions }
import ./grids { run_quietly, run_until_error, run_until_power_cut, test_folder }
import ./init
import ./plain
import ./planner { Limits }
import ./scratch

with Fs, Disk, FileInfo, FileControl = FakeDisk.new()

type Few = Int where 1 <= it <= 4
type SmallSide = Int where 1 <= it <= 24
type Extra = Int where 0 <= it <= 150

// Takes a pass from step 7 with this much more than the least ring, and checks all that it leaves.
fn check_pass(start: [u32], bare: Banding, extra_ring: Size) {
  var pipeline = Pipeline()
  check_pass_with(edit pipeline, start, bare, extra_ring)
}

fn check_pass_with(edit pipeline: Pipeline, start: [u32], bare: Banding, extra_ring: Size) {
  bands = Banding { ..bare, ring_bytes: bare.least_ring_bytes() + extra_ring }
  Fs.files["g/cells"] = plain.file_bytes(start)
  scratch.create(test_folder(), bands.ring_bytes, 1 << 20)

  var recorder = Recorder.idle(none)
  last_entry = Journal.even(bands.grid, 7 + bands.steps)
  expect finish(
    test_folder(),
    io.open_to_write("g/cells"),
    BandPass(bands, 7),
    edit recorder,
    edit pipeline,
  ) == last_entry
  expect Fs.files["g/cells"] == plain.file_bytes(plain.after(start, bands.grid.width, bands.steps))
  expect journal_file.load_by_path("g") == last_entry
  expect Fs.files["g/scratch"].size == bands.ring_bytes
}

test "a pass with any bands gives the plain calculation's grid" (
  steps: SmallSide,
  extra_width: Extra,
  height: SmallSide,
  sizes: (Few, Few, Few),
  extra_ring: u16,
  bits: plain.Bits,
  outliers: [(u16, u32); 2],
) {
  grid = Dimensions { width: steps + extra_width, height }
  var start = plain.narrow_noise(grid.width * height, bits, extra_ring)
  for (place, value) in outliers {
    if place % 2 == 1 { start[Int(place) % start.size] = value }
  }

  (piece_rows, pieces, workers) = sizes
  band_pieces = max(pieces, 3 - piece_rows)
  bare = Banding { grid, steps, piece_rows, band_pieces, workers, ring_bytes: 0 }
  check_pass(start, bare, extra_ring)
}

test "a grid whose values grow from row to row is packed ever more widely" {
  grid = Dimensions { width: 70, height: 66 }
  var start = plain.noise(grid.width * grid.height, 1)
  for at in 0..start.size { start[at] >>= max(31 - at / grid.width / 2, 0) }
  bare = Banding { grid, steps: 9, piece_rows: 2, band_pieces: 3, workers: 3, ring_bytes: 0 }
  check_pass(start, bare, each(0, 2000, 50_000))
}

test "what one pass leaves in its buffers doesn't reach the next" (
  passes: [(plain.Bits, u16, Bool); 4],
) {
  var pipeline = Pipeline()
  grid = Dimensions { width: 50, height: 21 }
  for (bits, seed, is_deep) in passes {
    steps = if is_deep { 18 } else { 3 }
    bare = Banding { grid, steps, piece_rows: 2, band_pieces: 2, workers: 2, ring_bytes: 0 }
    check_pass_with(edit pipeline, plain.narrow_noise(50 * 21, bits, seed), bare, 0)
    io.remove("g/scratch")
  }
}

test "the threads may run in any order" {
  grid = Dimensions { width: 9, height: 14 }
  bare = Banding { grid, steps: 5, piece_rows: 1, band_pieces: 2, workers: 3, ring_bytes: 0 }
  simulate(only: [], () => check_pass(plain.noise(9 * 14, 1), bare, each(0, 1500)))
}

// The tests below stop a run of this pass. It goes around its ring several times.
const sample = Banding {
  grid: Dimensions { width: 20, height: 23 },
  steps: 5,
  piece_rows: 2,
  band_pieces: 2,
  workers: 2,
  ring_bytes: 1500,
}

const request = Request { to_step: 5, limits: Limits { memory: 1 << 20, scratch: 1756 } }

// The lower rows need wider fields.
fn sample_cells(step: Int) -> List<u32> {
  var cells = plain.noise(20 * 23, 1)
  for at in 0..cells.size { cells[at] >>= [22, 17, 0][at / 160] }
  plain.after(cells, 20, step)
}

fn begin_sample() {
  Fs.files["g/cells"] = plain.file_bytes(sample_cells(0))
  init.accept_cells(test_folder(), sample.grid)
  scratch.create(test_folder(), sample.ring_bytes, 1 << 20)
  journal_file.save(test_folder(), :in_bands(BandPass(sample, 0)), none)
}

fn expect_finished() {
  expect journal_file.load_by_path("g") == :even(sample.grid, 5)
  expect io.read("g/cells") == plain.file_bytes(sample_cells(5))
}

// Checks what the journal says of each row, and that the files are within the limit.
fn expect_true_journal() {
  names = io.list_names("g").filter(name => name != "cells")
  expect names.sum(name => io.read("g/{name}").size) <= request.limits.scratch

  :in_bands(pass) = journal_file.load_by_path("g") else return expect_finished()
  cells = io.read("g/cells").load_le32s(value => value)
  (done, saved) = (20 * pass.done_rows, 20 * pass.saved_rows())
  expect cells[..done] == sample_cells(5)[..done] and cells[saved..] == sample_cells(0)[saved..]
}

// A whole run makes fewer disk changes than this.
const max_changes = 220

test "the tests below reach every change of the pass" {
  begin_sample()
  changes_before = Disk.changes_tried
  run_quietly(request)
  expect max_changes / 2 < Disk.changes_tried - changes_before < max_changes
}

test "after a power cut at any change, the journal is true and the next run finishes" {
  set_time_limit(120s)
  begin_sample()
  run_until_power_cut(request, each(0..max_changes), each(0..4))
  expect_true_journal()

  run_quietly(request)
  Disk.restart(0)
  expect_finished()
}

test "after an error at any change, a power cut early in the next run loses nothing" {
  set_time_limit(120s)
  begin_sample()
  changes = each(0..max_changes)
  run_until_error(request, changes)
  run_until_power_cut(request, each(3, 7, 12, 20), changes)
  expect_true_journal()

  run_quietly(request)
  expect_finished()
}

test "a run survives a series of errors and power cuts, with its threads in any order" (
  stops: [(u8, Bool); 5],
) {
  begin_sample()
  simulate(only: [], () => {
    for (changes, is_power_cut) in stops {
      if is_power_cut {
        run_until_power_cut(request, changes % 64, Sim.below(10))
      } else {
        run_until_error(request, changes % 64)
      }

      expect_true_journal()
    }
  })

  run_quietly(request)
  expect_finished()
}

test "an unfinished pass keeps its bands, and is refused if they don't fit" {
  begin_sample()
  run_until_power_cut(request, 60, 0)
  memory = sample.memory_needed()
  expect run_quietly(Request { ..request, to_step: 4 }) fails Refusal.already_past(5)
  small = each(Limits { memory: memory - 1, scratch: 1756 }, Limits { memory, scratch: 1755 })
  expect run_quietly(Request { ..request, limits: small }) fails Refusal.unfinished_pass_needs(
    memory,
    1756,
  )

  run_quietly(Request { ..request, limits: Limits { memory, scratch: 1756 } })
  expect_finished()
}

test "a damaged scratch byte either stops the run or isn't needed" (changes: u8, position: u16) {
  begin_sample()
  run_until_power_cut(request, changes % 100, 0)
  var bytes = io.read("g/scratch")
  bytes[Int(position) % bytes.size] ^= 0x40
  io.save("g/scratch", bytes)

  run_quietly(request) catch scratch.Damaged(_) { return expect_true_journal() }
  expect_finished()
}
