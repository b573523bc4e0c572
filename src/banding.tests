import ./geometry { max_side }

const forecast = Dimensions { width: 16_384, height: 16_384 }

test "a nearly full disk still has room for the deepest border that tiles allow" {
  chosen = plan(forecast, 234, 256 << 20, 16 << 20, 4) else panic("it fits")
  expect chosen.ring_bytes == 16 << 20 and chosen.band_rows() == 64
  expect plan(forecast, 234, 256 << 20, 234 * chosen.row_bytes(), 4) is none
}

test "less memory means thinner bands, and then none" {
  expect plan(forecast, 24, 13 << 20, 1 << 30, 4)?.band_rows() == 16
  expect plan(forecast, 24, 12 << 20, 1 << 30, 4)?.band_rows() == 8
  expect plan(forecast, 24, 1 << 20, 1 << 30, 4) is none
}

test "a grid that's narrow, or small beside its border, is left to tiles" {
  grid = each(Dimensions { width: 511, height: 9999 }, Dimensions { width: 9999, height: 19 })
  expect plan(grid, 10, 1 << 40, 1 << 40, 4) is none
}

test "the largest numbers don't overflow" {
  grid = Dimensions { width: each(min_width, max_side), height: max_side }
  most = Int.max_value()
  steps = each(1, min_width / 4, max_side / 64, most)
  chosen = plan(grid, steps, most, most, each(1, max_side))
  expect (chosen is not none) == (steps <= grid.width / 4)
}
