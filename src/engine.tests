// These tests stop a run at each of its disk changes in turn.
import sim
import system { FakeDisk }
import ./geometry { Dimensions }
import ./grids { run_quietly, run_until_error, run_until_power_cut, test_folder }
import ./init
import ./journal { TilePass }
import ./plain
import ./planner

with Fs, Disk, FileInfo, FileControl = FakeDisk.new()

// The first pass has 3 x 4 tiles, so both kinds of border slot are reused. A shorter pass follows.
const grid = Dimensions { width: 12, height: 13 }
const request = Request { to_step: 3, limits: Limits { memory: 448, scratch: 684 } }

fn start_cells() -> List<u32> { plain.noise(grid.width * grid.height, 1) }

fn make_grid() {
  Fs.files["g/cells"] = plain.file_bytes(start_cells())
  init.accept_cells(test_folder(), grid)
}

fn expect_step(step: Int) {
  expect journal_file.load_by_path("g") == :even(grid, step)
  expect io.read("g/cells") == plain.file_bytes(plain.after(start_cells(), grid.width, step))
}

fn bytes_beside_cells() -> Int {
  io.list_names("g").filter(name => name != "cells").sum(name => io.read("g/{name}").size)
}

// Checks what the journal says of each tile, and that the files are within the limit.
fn expect_true_journal() {
  expect bytes_beside_cells() <= request.limits.scratch

  match journal_file.load_by_path("g") {
    :even(_, step) => expect_step(step)
    :in_tiles(pass) => expect_frontier(pass)
    :in_bands(_) => panic("this grid is too narrow for bands")
  }
}

fn expect_frontier(pass: TilePass) {
  before = plain.after(start_cells(), grid.width, pass.from_step())
  after = plain.after(start_cells(), grid.width, pass.to_step)
  frontier = (pass.tile.row, pass.tile.column)
  for at, cell in io.read("g/cells").load_le32s(value => value) {
    place = (at / grid.width / pass.tiling.tile.height, at % grid.width / pass.tiling.tile.width)
    if place < frontier {
      expect cell == after[at]
    } else if place > frontier or pass.phase is :untouched {
      expect cell == before[at]
    }
  }
}

// A whole run makes fewer disk changes than this.
const max_changes = 450

test "the tests below reach every change of two passes" {
  make_grid()
  changes_before = Disk.changes_tried
  var tile_counts = List<Int>()
  _ = run(test_folder(), request, pass => if pass is :in_tiles(tiled) {
    tile_counts.push(tiled.tiling.tile_count())
  })

  expect tile_counts == [12, 4]
  expect Disk.changes_tried - changes_before < max_changes
}

test "after a power cut at any change, the journal is true and the next run finishes" {
  set_time_limit(120s)
  make_grid()
  run_until_power_cut(request, each(0..max_changes), each(0..4))
  expect_true_journal()

  run_quietly(request)
  Disk.restart(0)
  expect_step(3)
}

test "after an error at any change, a power cut early in the next run loses nothing" {
  set_time_limit(120s)
  make_grid()
  changes = each(0..max_changes)
  run_until_error(request, changes)
  run_until_power_cut(request, each(3, 7, 12, 20), changes)
  expect_true_journal()

  run_quietly(request)
  expect_step(3)
}

test "a run survives a series of errors and power cuts" (stops: [(u8, Bool); 6]) {
  make_grid()
  for (changes, is_power_cut) in stops {
    if is_power_cut {
      run_until_power_cut(request, changes % 64, Sim.below(10))
    } else {
      run_until_error(request, changes % 64)
    }

    expect_true_journal()
  }

  run_quietly(request)
  expect_step(3)
}

test "a disk with no room for the scratch file leaves the grid even" {
  make_grid()
  Fs.free_bytes = 100
  expect run_quietly(request) fails io.Error { reason: :full, .. }
  expect_step(0)
}

const thrifty = Request { to_step: 3, limits: Limits { memory: 448, scratch: 400 } }

test "a scratch file that doesn't fit gives its room back, and a smaller one then does" {
  make_grid()
  Fs.free_bytes = thrifty.limits.scratch
  expect run_quietly(request) fails io.Error { reason: :full, .. }
  expect Fs.free_bytes == thrifty.limits.scratch

  run_quietly(thrifty)
  expect_step(3)
}

test "whatever a stopped run leaves beside an even grid, the next needs no room but its own" {
  set_time_limit(120s)
  make_grid()
  run_until_power_cut(request, each(0..max_changes), each(0..2))
  if journal_file.load_by_path("g") is not :even(..) { return }

  // Something else fills the disk, but for what the next run is given.
  Fs.free_bytes = max(thrifty.limits.scratch - bytes_beside_cells(), 0)
  run_quietly(thrifty)
  expect_step(3)
}

test "an unfinished pass keeps its tiling, and later passes follow the new limits" {
  make_grid()
  run_until_power_cut(request, 80, 0)
  expect run_quietly(Request { ..request, to_step: 1 }) fails Refusal.already_past(2)
  expect run_quietly(Request {
    ..request,
    limits: Limits { memory: 447, scratch: 1000 },
  }) fails Refusal.unfinished_pass_needs(448, 684)

  var steps = List<Int>()
  roomy = Request { to_step: 9, limits: Limits { memory: 1000, scratch: 1000 } }
  _ = run(test_folder(), roomy, pass => steps.push(pass.steps()))
  expect steps == [2, 7]
  expect_step(9)
}

test "a damaged scratch byte either stops the run or isn't needed" (changes: u8, position: u8) {
  make_grid()
  run_until_power_cut(request, 50 + changes % 200, 0)  // This is in the first pass.
  var bytes = io.read("g/scratch")
  bytes[Int(position) % bytes.size] ^= 0x40
  io.save("g/scratch", bytes)

  run_quietly(request) catch scratch.Damaged(_) { return expect_true_journal() }
  expect_step(3)
}
