import ./geometry { max_side }
import ./planner

test "a journal reads back, unless a byte is changed or it's cut short" (
  journal: Journal,
  position: u8,
  change: u8,
) {
  var encoded = encode(journal)
  expect decode(encoded) == journal

  at = Int(position) % encoded.size
  expect decode(encoded[..at]) is none
  encoded[at] ^= change
  expect (decode(encoded) is none) == (change != 0)
}

test "two copies of a journal with the largest numbers fit the planner's allowance" {
  side = each(1, 1 << 14, max_side)
  tiling = Tiling {
    grid: Dimensions { width: max_side, height: max_side },
    tile: Dimensions { width: side, height: side },
    steps: if side == max_side { max_step } else { side },
  }

  tile = Tile { column: tiling.columns() - 1, row: tiling.rows() - 1 }
  pass = Pass { tiling, to_step: max_step, tile, phase: :overwriting }
  expect 2 * encode(:uneven(pass)).size <= planner.journal_allowance
}
