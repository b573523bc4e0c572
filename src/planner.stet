// Chooses the tiling for a pass: first the most steps that fit, and then the best tile for them.
import ./geometry { Dimensions, Side, cell_bytes }
import ./tile_layout
import ./tiling { Steps, Tiling }
import ./window

part proofs/planner

// Scratch space for the journal, and for its new copy while that's being saved.
pub const journal_allowance = 256

// In bytes.
pub data Limits { memory: Int, scratch: Int }

// No window of the pass is larger than this.
pub fn largest_window(tiling: Tiling) -> Dimensions {
  Dimensions {
    width: min(tiling.tile.width + 2 * tiling.steps, tiling.grid.width),
    height: min(tiling.tile.height + 2 * tiling.steps, tiling.grid.height),
  }
}

pub fn memory_needed(tiling: Tiling) -> Int {
  largest = largest_window(tiling)
  cell_bytes * largest.width * (largest.height + window.spare_rows(largest.height))
}

pub fn scratch_needed(tiling: Tiling) -> Int {
  cell_bytes * tile_layout.file_size(tiling) + journal_allowance
}

pub fn Limits.allow(self, tiling: Tiling) -> Bool {
  memory_needed(tiling) <= @memory and scratch_needed(tiling) <= @scratch
}

// Returns none if not even one step fits.
pub fn plan(grid: Dimensions, wanted: Steps, limits: Limits) -> Tiling? {
  claim if result is some(chosen) {
    chosen.grid == grid and chosen.steps <= wanted and limits.allow(chosen)
  }

  // No tile of any size would take more steps.
  claim every other: Tiling {
    if other.grid == grid and other.steps <= wanted and limits.allow(other) {
      result is some(chosen) and other.steps <= chosen.steps
    }
  }

  var best = try with_most_steps(grid, wanted, limits)
  for shape in TileShape.all {
    if with_largest_tile(shape, grid, best.steps, limits) is some(candidate)
        and cost(candidate) < cost(best) {
      best = candidate
    }
  }

  best
}

// A tile that spans the grid one way saves no borders that way, so each shape has its own needs.
table TileShape | spans_width: Bool | spans_height: Bool {
  whole         | true              | true
  full_width    | true              | false
  full_height   | false             | true
  square        | false             | false
}

fn shaped(shape: TileShape, grid: Dimensions, steps: Steps, side: Steps) -> Tiling {
  require steps <= side

  width = if shape.spans_width { grid.width } else { min(side, grid.width) }
  height = if shape.spans_height { grid.height } else { min(side, grid.height) }
  Tiling { grid, tile: Dimensions { width, height }, steps }
}

// If any tile fits with this many steps, then the smallest one of its shape does.
fn with_smallest_tile(grid: Dimensions, steps: Steps, limits: Limits) -> Tiling? {
  claim if result is some(found) {
    found.grid == grid and found.steps == steps and limits.allow(found)
  }

  claim every other: Tiling {
    if other.grid == grid and other.steps >= steps and limits.allow(other) { result is not none }
  } by {
    smallest_needs_least(other, steps)
  }

  for shape in TileShape.all {
    tiling = shaped(shape, grid, steps, steps)
    if limits.allow(tiling) { return tiling }
  }

  none
}

fn with_most_steps(grid: Dimensions, wanted: Steps, limits: Limits) -> Tiling? {
  var best = try with_smallest_tile(grid, 1, limits), too_many = wanted + 1
  while best.steps + 1 < too_many {
    invariant best.grid == grid and best.steps < too_many <= wanted + 1 and limits.allow(best)
    invariant every other: Tiling {
      if other.grid == grid and other.steps <= wanted and limits.allow(other) {
        other.steps < too_many
      }
    }

    steps = (best.steps + too_many) / 2
    if with_smallest_tile(grid, steps, limits) is some(found) {
      best = found
    } else {
      too_many = steps
    }
  }

  best
}

fn with_largest_tile(shape: TileShape, grid: Dimensions, steps: Steps, limits: Limits) -> Tiling? {
  claim if result is some(found) {
    found.grid == grid and found.steps == steps and limits.allow(found)
  }

  var best: Tiling? = none, low = Int(steps), high = max(steps, max(grid.width, grid.height))
  while low <= high {
    side = (low + high) / 2
    tiling = shaped(shape, grid, steps, side)
    if limits.allow(tiling) { (best, low) = (tiling, side + 1) } else { high = side - 1 }
  }

  best
}

// The cells in all of a pass's windows, where those in an overlap are read and stepped again, and
// then the number of tiles.
fn cost(tiling: Tiling) -> (Int, Int) {
  width = tiling.grid.width + 2 * tiling.steps * (tiling.columns() - 1)
  height = tiling.grid.height + 2 * tiling.steps * (tiling.rows() - 1)
  (width * height, tiling.tile_count())
}
