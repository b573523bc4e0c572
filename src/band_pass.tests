import system { FakeDisk }
import ./geometry { Dimensions }
import ./plain
import ./scratch

with Fs, Disk, FileInfo, FileControl = FakeDisk.new()

type Few = Int where 1 <= it <= 4
type SmallSide = Int where 1 <= it <= 24
type Extra = Int where 0 <= it <= 150

// Takes a pass from step 7 with this much more than the least ring, and checks all that it leaves.
fn check_pass(start: [u32], bare: Banding, extra_ring: Size) {
  bands = Banding { ..bare, ring_bytes: bare.least_ring_bytes() + extra_ring }
  Fs.files["g/cells"] = plain.file_bytes(start)
  scratch.create("g/scratch", bands.ring_bytes, 1 << 20)

  last_entry = Journal.even(bands.grid, 7 + bands.steps)
  expect finish("g", io.open_to_write("g/cells"), BandPass(bands, 7)) == last_entry
  expect Fs.files["g/cells"] == plain.file_bytes(plain.after(start, bands.grid.width, bands.steps))
  expect folder.load_journal("g") == last_entry
  expect Fs.files["g/scratch"].size == bands.ring_bytes
}

test "a pass with any bands gives the plain calculation's grid" (
  steps: SmallSide,
  extra_width: Extra,
  height: SmallSide,
  sizes: (Few, Few, Few),
  extra_ring: u16,
  bits: plain.Bits,
  outliers: [(u16, u32); 2],
) {
  grid = Dimensions { width: steps + extra_width, height }
  var start = plain.narrow_noise(grid.width * height, bits, extra_ring)
  for (place, value) in outliers {
    if place % 2 == 1 { start[Int(place) % start.size] = value }
  }

  (piece_rows, pieces, workers) = sizes
  band_pieces = max(pieces, 3 - piece_rows)
  bare = Banding { grid, steps, piece_rows, band_pieces, workers, ring_bytes: 0 }
  check_pass(start, bare, extra_ring)
}

test "a grid whose values grow from row to row is packed ever more widely" {
  grid = Dimensions { width: 70, height: 66 }
  var start = plain.noise(grid.width * grid.height, 1)
  for at in 0..start.size { start[at] >>= max(31 - at / grid.width / 2, 0) }
  bare = Banding { grid, steps: 9, piece_rows: 2, band_pieces: 3, workers: 3, ring_bytes: 0 }
  check_pass(start, bare, each(0, 2000, 50_000))
}

test "the threads may run in any order" {
  grid = Dimensions { width: 9, height: 14 }
  bare = Banding { grid, steps: 5, piece_rows: 1, band_pieces: 2, workers: 3, ring_bytes: 0 }
  simulate(only: [], () => check_pass(plain.noise(9 * 14, 1), bare, each(0, 1500)))
}
