// Lemmas for the claim that a plan has the most steps.
part of planner

spec fn shape_of(tiling: Tiling) -> TileShape {
  match (tiling.tile.width == tiling.grid.width, tiling.tile.height == tiling.grid.height) {
    (true, true) => :whole
    (true, false) => :full_width
    (false, true) => :full_height
    (false, false) => :square
  }
}

// Fewer steps with the smallest tile of the same shape never need more memory or scratch space.
proof fn smallest_needs_least(other: Tiling, steps: Steps) {
  spec smallest = shaped(shape_of(other), other.grid, steps, steps)
  claim if steps <= other.steps {
    memory_needed(smallest) <= memory_needed(other)
      and scratch_needed(smallest) <= scratch_needed(other)
  }

  if steps <= other.steps {
    spec small = largest_window(smallest)
    spec large = largest_window(other)
    product_grows(
      small.width,
      small.height + window.spare_rows(small.height),
      large.width,
      large.height + window.spare_rows(large.height),
    )
    product_grows(smallest.tile.width, smallest.tile.height, other.tile.width, other.tile.height)
    product_grows(steps, smallest.tile.width, other.steps, other.tile.width)
  }
}

proof fn product_grows(a: Int, b: Int, larger_a: Int, larger_b: Int) {
  require 0 <= a <= larger_a, 0 <= b <= larger_b
  claim a * b <= larger_a * larger_b
}
