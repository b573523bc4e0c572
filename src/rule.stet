// The spreading calculation, for one cell and for one row.
import cpu/simd512

// A cell gives an eighth of its value to each of its four neighbors, and gets an eighth of each of
// theirs. At the grid's edge, pass the cell itself as the missing neighbor, so that it keeps that
// share.
pub inline fn next_value(own: u32, north: u32, south: u32, west: u32, east: u32) -> u32 {
  // No value overflows, and a flat area stays flat.
  claim never panics
  claim if north == own and south == own and west == own and east == own { result == own }

  own - 4 * (own / 8) + north / 8 + south / 8 + west / 8 + east / 8
}

// Works out the next step of the row `middle`. The answer replaces `above`, which a sweep from top
// to bottom has no more use for.
pub simd fn spread_row(edit above: [u32], middle: [u32], below: [u32]) {
  require middle.size > 0, above.size == middle.size, below.size == middle.size
  claim every x in 0..middle.size {
    above[x] == next_value(
      middle[x],
      (old above)[x],
      below[x],
      middle[max(x - 1, 0)],
      middle[min(x + 1, middle.size - 1)],
    )
  }

  simd512.enable()
  last = middle.size - 1
  above[0] = next_value(middle[0], above[0], below[0], middle[0], middle[min(1, last)])
  for x in 1..last {
    above[x] = next_value(middle[x], above[x], below[x], middle[x - 1], middle[x + 1])
  }

  if last > 0 {
    above[last] = next_value(middle[last], above[last], below[last], middle[last - 1], middle[last])
  }
}
