import codec
import ./banding { max_workers }
import ./geometry { max_side }
import ./planner

test "a journal reads back, unless a byte is changed or it's cut short" (
  contents: Contents,
  position: u8,
  change: u8,
) {
  var encoded = encode(contents.entry, contents.mark)
  expect decode(encoded) == contents

  at = Int(position) % encoded.size
  expect decode(encoded[..at]) is none
  encoded[at] ^= change
  expect (decode(encoded) is none) == (change != 0)
}

const largest_mark = LogMark { file: 2, size: 1 << 56, checksum: u32.max_value(), list_at: 1 << 56 }

test "a journal with no mark has the bytes that builds from before probes gave it" {
  entry = Journal.even(Dimensions { width: 3, height: 2 }, 0)
  expect codec.hex(encode(entry, none)) == "c2ed6682ff6e98fb020300d54279bf"
}

test "two copies of a journal with the largest numbers fit the planner's allowance" {
  side = each(1, 1 << 14, max_side)
  tiling = Tiling {
    grid: Dimensions { width: max_side, height: max_side },
    tile: Dimensions { width: side, height: side },
    steps: if side == max_side { max_step } else { side },
  }

  tile = Tile { column: tiling.columns() - 1, row: tiling.rows() - 1 }
  pass = TilePass { tiling, to_step: max_step, tile, phase: :overwriting }
  expect 2 * encode(:in_tiles(pass), largest_mark).size <= planner.journal_allowance
}

test "so do two copies of a pass in bands" {
  bands = Banding {
    grid: Dimensions { width: max_side, height: max_side },
    steps: max_side,
    piece_rows: 64,
    band_pieces: 64,
    workers: max_workers,
    ring_bytes: 1 << 56,
  }

  pass = BandPass {
    bands,
    to_step: max_step,
    done_rows: max_side,
    saved_pieces: max_side,
    ring_start: 1 << 56,
  }

  expect 2 * encode(:in_bands(pass), largest_mark).size <= planner.journal_allowance
}

test "an unfinished pass has the bytes that earlier builds gave it" {
  grid = Dimensions { width: 12, height: 13 }
  tiling = Tiling { grid, tile: Dimensions { width: 4, height: 4 }, steps: 2 }
  expect codec.hex(encode(:in_tiles(TilePass(tiling, 7)), none))
    == "c1aa1384f30db7a977de78e882df277559000083f30d019d16b582ff6e98fb04040282ff6e98fb0d0c09c018c30bae43b7"

  bands = Banding { grid, steps: 2, piece_rows: 2, band_pieces: 3, workers: 4, ring_bytes: 900 }
  expect codec.hex(encode(:in_bands(BandPass(bands, 7)), none))
    == "c195f385ed0fb148d355316a77de00008609030c3a019d16b53de4e4fa02040282ff6e98fb0d0c19840303000981c1c4b4"
}
