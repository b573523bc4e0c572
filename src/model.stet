// The plain two-copy calculation, for claims. It's never run, and it calls none of the engine's
// code.
import ./geometry { Dimensions, Rect }

part proofs/model

// The cells at step 0.
pub spec data Grid { size: Dimensions, rows: List<List<u32>> }

pub spec fn Grid.has(self, x: Int, y: Int) -> Bool {
  0 <= x < @size.width and 0 <= y < @size.height
}

// A cell's value at a step comes only from the values at the step before. The cell gives an eighth
// of its own to each neighbor that it has, and gets an eighth of that neighbor's.
pub spec fn Grid.value(self, step: Int, x: Int, y: Int) -> Int {
  opaque

  decreases max(step, 0)
  claim 0 <= result <= u32.max_value()

  if step <= 0 { return @rows.get(y)?.get(x) else 0 }
  own = @value(step - 1, x, y)
  north = if @has(x, y - 1) { @value(step - 1, x, y - 1) / 8 - own / 8 } else { 0 }
  south = if @has(x, y + 1) { @value(step - 1, x, y + 1) / 8 - own / 8 } else { 0 }
  west = if @has(x - 1, y) { @value(step - 1, x - 1, y) / 8 - own / 8 } else { 0 }
  east = if @has(x + 1, y) { @value(step - 1, x + 1, y) / 8 - own / 8 } else { 0 }
  own + north + south + west + east
}

// The place in the grid that's seen in a mirror along its edge.
pub spec fn reflected(at: Int, side: Int) -> Int {
  if at < 0 { -1 - at } else if at >= side { 2 * side - 1 - at } else { at }
}

// A row at a step, with `margin` cells of its mirror image on both sides.
pub spec fn Grid.line(self, step: Int, y: Int, margin: Int) -> [Int] {
  opaque

  claim result.size == max(@size.width + 2 * margin, 0)
  claim every i in 0..result.size {
    result[i] == @value(step, reflected(i - margin, @size.width), reflected(y, @size.height))
  }

  range_list(0, max(@size.width + 2 * margin, 0))
    .map(i => @value(step, reflected(i - margin, @size.width), reflected(y, @size.height)))
}
