// Lemmas that put the plain calculation in the engine's terms.
part of model

// What `rule.next_value` works out, for any numbers.
pub spec fn spread(own: Int, north: Int, south: Int, west: Int, east: Int) -> Int {
  own - 4 * (own / 8) + north / 8 + south / 8 + west / 8 + east / 8
}

// At an edge, a cell can stand in for its missing neighbor.
pub proof fn edges_are_mirrors(grid: Grid, step: Int, x: Int, y: Int) {
  require grid.has(x, y), step >= 0
  claim grid.value(step + 1, x, y) == spread(
    grid.value(step, x, y),
    grid.value(step, x, max(y - 1, 0)),
    grid.value(step, x, min(y + 1, grid.size.height - 1)),
    grid.value(step, max(x - 1, 0), y),
    grid.value(step, min(x + 1, grid.size.width - 1), y),
  )

  unfold grid.value(step + 1, x, y)
}

// Whether `next` is the next step of the line `middle`, which loses a cell at each end.
pub spec fn is_next_line(next: [Int], above: [Int], middle: [Int], below: [Int]) -> Bool {
  above.size == middle.size == below.size == next.size + 2 and every i in 0..next.size {
    next[i] == spread(middle[i + 1], above[i + 1], below[i + 1], middle[i], middle[i + 2])
  }
}

// A mirror image steps just as the row does, so a line needs no special case at the grid's edges.
pub proof fn lines_step_alike(grid: Grid, step: Int, y: Int, margin: Int) {
  require step >= 0, 0 <= y < grid.size.height, 1 <= margin <= grid.size.width

  spec next = grid.line(step + 1, y, margin - 1)
  spec above = grid.line(step, y - 1, margin)
  spec middle = grid.line(step, y, margin)
  spec below = grid.line(step, y + 1, margin)
  claim is_next_line(next, above, middle, below)

  prove every i in 0..next.size {
    next[i] == spread(middle[i + 1], above[i + 1], below[i + 1], middle[i], middle[i + 2])
  } by {
    edges_are_mirrors(grid, step, reflected(i + 1 - margin, grid.size.width), y)
  }
}
