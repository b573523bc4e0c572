import system { FakeDisk }
import ./geometry { Dimensions }
import ./grids { test_folder }
import ./plain
import ./tile_scratch
import ./tiling { Tiling }

with Fs, Disk, FileInfo, FileControl = FakeDisk.new()

type SmallSide = Int where 1 <= it <= 5
type Extra = Int where 0 <= it <= 9

test "a pass with any tiling gives the plain calculation's grid" (
  steps: SmallSide,
  tile_width: SmallSide,
  tile_height: SmallSide,
  extra_width: Extra,
  extra_height: Extra,
) {
  tile = Dimensions {
    width: if extra_width == 0 { tile_width } else { max(tile_width, steps) },
    height: if extra_height == 0 { tile_height } else { max(tile_height, steps) },
  }

  grid = Dimensions { width: tile.width + extra_width, height: tile.height + extra_height }
  tiling = Tiling { grid, tile, steps }
  start = plain.noise(grid.area().cell_count(), steps)
  Fs.files["g/cells"] = plain.file_bytes(start)
  scratch.create(test_folder(), tile_scratch.file_bytes(tiling), planner.memory_needed(tiling))

  var recorder = Recorder.idle(none)
  expect finish(test_folder(), io.open_to_write("g/cells"), TilePass.new(tiling, 7), edit recorder)
    == :even(grid, 7 + steps)
  expect Fs.files["g/cells"] == plain.file_bytes(plain.after(start, grid.width, steps))
  expect journal_file.load_by_path("g") == :even(grid, 7 + steps)
  expect Fs.files["g/scratch"].size + planner.journal_allowance == planner.scratch_needed(tiling)
}
