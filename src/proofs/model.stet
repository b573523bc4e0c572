// Lemmas that put the plain calculation in the engine's terms.
part of model

// What `rule.next_value` works out, for any numbers.
pub spec fn spread(own: Int, north: Int, south: Int, west: Int, east: Int) -> Int {
  own - 4 * (own / 8) + north / 8 + south / 8 + west / 8 + east / 8
}

// At an edge, a cell can stand in for its missing neighbor.
pub proof fn edges_are_mirrors(grid: Grid, step: Int, x: Int, y: Int) {
  require grid.has(x, y), step >= 0
  claim grid.value(step + 1, x, y) == spread(
    grid.value(step, x, y),
    grid.value(step, x, max(y - 1, 0)),
    grid.value(step, x, min(y + 1, grid.size.height - 1)),
    grid.value(step, max(x - 1, 0), y),
    grid.value(step, min(x + 1, grid.size.width - 1), y),
  )
}

// Whether `next` is the next step of the line `middle`, which loses a cell at each end.
pub spec fn is_next_line(next: [Int], above: [Int], middle: [Int], below: [Int]) -> Bool {
  above.size == middle.size == below.size == next.size + 2 and every i in 0..next.size {
    next[i] == spread(middle[i + 1], above[i + 1], below[i + 1], middle[i], middle[i + 2])
  }
}

// A mirror image steps just as the row does, so a line needs no special case at the grid's edges.
pub proof fn lines_step_alike(grid: Grid, step: Int, y: Int, margin: Int) {
  require step >= 0, 0 <= y < grid.size.height, 1 <= margin <= grid.size.width

  spec next = grid.line(step + 1, y, margin - 1)
  spec above = grid.line(step, y - 1, margin)
  spec middle = grid.line(step, y, margin)
  spec below = grid.line(step, y + 1, margin)
  claim is_next_line(next, above, middle, below)

  // A cell of an image has the same neighbors as the cell that it shows, with two of them swapped.
  prove every i in 0..next.size {
    next[i] == spread(middle[i + 1], above[i + 1], below[i + 1], middle[i], middle[i + 2])
  } by {
    edges_are_mirrors(grid, step, reflected(i + 1 - margin, grid.size.width), y)
  }
}

// Whether `part` starts as the cells that `whole` has in an area at a step.
pub spec fn is_part(part: Grid, whole: Grid, step: Int, area: Rect) -> Bool {
  step >= 0
    and whole.size.area().contains(area)
    and part.size.width == area.width()
    and part.size.height == area.height()
    and every y in 0..area.height() {
      every x in 0..area.width() {
        part.value(0, x, y) == whole.value(step, area.left + x, area.top + y)
      }
    }
}

// Whether an area has every cell of the grid that's within `steps` cells of this one.
pub spec fn surrounds(area: Rect, grid: Dimensions, x: Int, y: Int, steps: Int) -> Bool {
  area.has(x, y)
    and area.left <= max(x - steps, 0)
    and min(x + steps + 1, grid.width) <= area.right
    and area.top <= max(y - steps, 0)
    and min(y + steps + 1, grid.height) <= area.bottom
}

// A part that's stepped as if it were the whole grid only goes wrong from its edges, a cell a step.
pub proof fn parts_step_alike(
  part: Grid,
  whole: Grid,
  step: Int,
  area: Rect,
  steps: Int,
  x: Int,
  y: Int,
) {
  require is_part(part, whole, step, area), steps >= 0, surrounds(area, whole.size, x, y, steps)
  decreases steps
  claim part.value(steps, x - area.left, y - area.top) == whole.value(step + steps, x, y)

  if steps > 0 {
    parts_step_alike(part, whole, step, area, steps - 1, x, y)
    parts_step_alike(part, whole, step, area, steps - 1, x, max(y - 1, 0))
    parts_step_alike(part, whole, step, area, steps - 1, x, min(y + 1, whole.size.height - 1))
    parts_step_alike(part, whole, step, area, steps - 1, max(x - 1, 0), y)
    parts_step_alike(part, whole, step, area, steps - 1, min(x + 1, whole.size.width - 1), y)
  }
}
