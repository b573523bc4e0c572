import system { FakeDisk }
import ./geometry { Dimensions }
import ./grids { folder_at }
import ./plain
import ./tiling { Tile, first_tile }

with Fs, Disk, FileInfo, FileControl = FakeDisk.new()

const halves = Tiling {
  grid: Dimensions { width: 4, height: 2 },
  tile: Dimensions { width: 2, height: 2 },
  steps: 1,
}

// Saves the first tile's new values for a pass from step 0, and loads a tile back.
fn save_and_load(tile: Tile, from_step: Int, damaged_byte: Int? = none) {
  area = halves.area(first_tile)
  var saved = Window.new(area, halves.tile), loaded = Window.new(area, halves.tile)
  for y in 0..2 { saved.row(area, y).copy_from(plain.noise(2, y)) }
  scratch.create(folder_at("."), file_bytes(halves), 16)
  file = scratch.open(folder_at("."), file_bytes(halves))
  save(file, TilePass.new(halves, 0), :new_values(first_tile), saved)
  if damaged_byte is some(at) { file.write_at(at, [~io.read("scratch")[at]]) }

  load(file, TilePass.new(halves, from_step), :new_values(tile), edit loaded)
  for y in 0..2 { expect loaded.row(area, y) == saved.row(area, y) }
}

test "a block reads back" { save_and_load(first_tile, 0) }

test "a block with a damaged byte is refused" {
  expect save_and_load(first_tile, 0, damaged_byte: each(0..20)) fails Damaged {}
}

test "another tile's or another step's block is refused" {
  expect save_and_load(Tile { column: 1, row: 0 }, 0) fails Damaged {}
  expect save_and_load(first_tile, 1) fails Damaged {}
}

test "a file of the wrong size is refused" {
  io.save("scratch", "short")
  expect scratch.open(folder_at("."), file_bytes(halves)) fails Damaged {}
}
