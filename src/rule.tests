import ./plain

type Width = Int where 1 <= it <= 100

test "a row's next step is the plain calculation's" (width: Width, seed: u16) {
  cells = plain.noise(3 * width, seed)
  var row = copy cells[..width]
  spread_row(edit row, cells[width..2 * width], cells[2 * width..])
  expect row == plain.after(cells, width, 1)[width..2 * width]
}

test "the largest values don't overflow" {
  top = u32.max_value()
  expect next_value(top, top, top, top, top) == top
  expect next_value(7, top, top, top, top) == 2_147_483_651
}
