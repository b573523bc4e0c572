import system { FakeDisk }
import ./geometry { Dimensions }
import ./grids { folder_at }
import ./plain

with Fs, Disk, FileInfo, FileControl = FakeDisk.new()

const bands = Banding {
  grid: Dimensions { width: 4, height: 3 },
  steps: 2,
  piece_rows: 2,
  band_pieces: 1,
  workers: 1,
  ring_bytes: 400,
}

// Saves the first piece for a pass to step 2, and returns it.
fn save_first(position: Int) -> Piece {
  io.save("cells", plain.file_bytes([1, 2, 3, 4, 5, 6, 7, 800, 9, 10, 11, 12]))
  scratch.create(folder_at("."), bands.ring_bytes, 64)
  var piece = Piece()
  piece.read(io.open("cells"), bands, 0, none)
  Ring.open(folder_at("."), bands, 2).save(position, 0, piece)
  piece
}

fn load(position: Int, index: Size, to_step: Int) -> Piece {
  var piece = Piece()
  Ring.open(folder_at("."), bands, to_step).load(position, index, edit piece)
  piece
}

test "a piece reads back with its mirror images, even from around the ring's end" {
  position = each(0, 300, 390, 1199)
  _ = save_first(position)
  piece = load(position, 0, 2)
  var cells = List.filled(8 * cell_bytes, u8(0))
  piece.packing.unpack(piece.line(bands, 1), edit cells)
  expect cells == plain.file_bytes([6, 5, 5, 6, 7, 800, 800, 7])
  expect Fs.files["scratch"].size == bands.ring_bytes
}

test "a record with a damaged byte is refused" {
  expect save_first(0).record_bytes() == 192
  (at, change) = (each(0..192), each(u8(1), 8))
  Fs.files["scratch"][at] ^= change
  expect load(0, 0, 2) fails Damaged {}
}

test "another piece's or another step's record is refused" {
  _ = save_first(0)
  expect load(0, 1, 2) fails Damaged {}
  expect load(0, 0, 3) fails Damaged {}
}

test "a cells file that ends early is an error" {
  io.save("cells", "short")
  var piece = Piece()
  expect piece.read(io.open("cells"), bands, 0, none) fails io.Error { reason: :changed, .. }
}
