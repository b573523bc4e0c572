// Three columns and three rows of tiles, of which the last are cut short.
const sample = Tiling {
  grid: Dimensions { width: 11, height: 7 },
  tile: Dimensions { width: 5, height: 3 },
  steps: 2,
}

test "the middle tile's window and borders" {
  middle = Tile { column: 1, row: 1 }
  expect sample.area(middle) == Rect { left: 5, top: 3, right: 10, bottom: 6 }
  expect sample.window(middle) == Rect { left: 3, top: 1, right: 11, bottom: 7 }
  expect sample.borders_saved_by(middle).map(border => sample.border_area(border)) == [
    Rect { left: 5, top: 4, right: 10, bottom: 6 },
    Rect { left: 8, top: 3, right: 10, bottom: 6 },
  ]
  expect sample.borders_read_by(middle).map(border => sample.border_area(border)) == [
    Rect { left: 0, top: 1, right: 5, bottom: 3 },
    Rect { left: 5, top: 1, right: 10, bottom: 3 },
    Rect { left: 10, top: 1, right: 11, bottom: 3 },
    Rect { left: 3, top: 3, right: 5, bottom: 6 },
  ]
}

test "the first tile reads no border, and the last saves none" {
  last = Tile { column: 2, row: 2 }
  expect sample.borders_read_by(first_tile).is_empty()
  expect sample.borders_saved_by(last).is_empty()
  expect sample.tile_after(last) is none
}
