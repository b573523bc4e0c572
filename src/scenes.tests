// Small watched grids on a fake disk, and what a run of one should leave.
import io
import system { FakeDisk }
import ./banding { Banding }
import ./engine { Request }
import ./geometry { Dimensions }
import ./grids { printed, run_quietly, test_folder }
import ./init
import ./journal { BandPass }
import ./journal_file
import ./plain
import ./planner { Limits }
import ./scratch
import ./watch

with Fs, Disk, FileInfo, FileControl = FakeDisk.new()

// A watched grid, and the run that's asked of it.
pub data Scene { start: List<u32>, width: Int, list: List<plain.Probe>, request: Request }

pub fn Scene.new(take start: List<u32>, grid: Dimensions, gap: Int, request: Request) -> Scene {
  list = plain.scattered(grid.width, grid.height, gap)
  Fs.files["g/cells"] = plain.file_bytes(start)
  Fs.files["list"] = copy plain.list_text(list).bytes
  init.accept_cells(test_folder(), grid)
  watch.replace_list(test_folder(), "list", false)
  Scene { start, width: grid.width, list, request }
}

// The planner wouldn't choose bands for so small a grid.
pub fn begin_in_bands(bands: Banding) {
  scratch.create(test_folder(), bands.ring_bytes, 1 << 20)
  journal_file.save(
    test_folder(),
    :in_bands(BandPass(bands, 0)),
    journal_file.load_by_handle(test_folder()).mark,
  )
}

pub fn Scene.run(self) { run_quietly(@request) }

pub fn Scene.expect_readings_of_finished_passes(self) {
  finished = journal_file.load_by_path("g").finished_step()
  expect printed() == plain.heading + plain.readings(@start, @width, @list, 0, finished)
}

pub fn Scene.expect_grid(self, step: Int) {
  expect journal_file.load_by_path("g") is :even(_, found) and found == step
  expect io.read("g/cells") == plain.file_bytes(plain.after(@start, @width, step))
}

pub fn Scene.expect_finished(self) {
  @expect_grid(@request.to_step)
  @expect_readings_of_finished_passes()
}

pub const roomy = Limits { memory: 1 << 24, scratch: 1 << 24 }

pub type Method = tiles | bands

// Each takes two passes.
pub fn make_scene(method: Method, gap: Int = 11) -> Scene {
  if method is :tiles {
    request = Request { to_step: 3, limits: Limits { memory: 448, scratch: 684 } }
    return Scene(plain.noise(12 * 13, 1), Dimensions { width: 12, height: 13 }, gap, request)
  }

  (grid, steps) = (Dimensions { width: 40, height: 23 }, 5)
  bare = Banding { grid, steps, piece_rows: 2, band_pieces: 2, workers: 2, ring_bytes: 0 }
  scene = Scene(plain.noise(40 * 23, 1), grid, gap, Request { to_step: steps + 1, limits: roomy })
  begin_in_bands(Banding { ..bare, ring_bytes: bare.least_ring_bytes() + 600 })
  scene
}

// A whole run makes fewer disk changes than this.
pub table max_changes(method: Method) -> Int {
  :tiles => 480
  :bands => 260
}
