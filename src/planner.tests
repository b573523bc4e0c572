import ./geometry { max_side }
import ./tiling { max_step, suits }

type SmallSide = Int where 1 <= it <= 14
type Percent = Int where 0 <= it <= 130

// Tries every tile size with every number of steps. Returns 0 if none fits.
fn most_steps_by_search(grid: Dimensions, wanted: Steps, limits: Limits) -> Int {
  for steps in reverse 1..wanted + 1 {
    for width in 1..=grid.width {
      for height in 1..=grid.height {
        if suits(width, grid.width, steps)
            and suits(height, grid.height, steps)
            and limits.allow(Tiling { grid, tile: Dimensions { width, height }, steps }) {
          return steps
        }
      }
    }
  }

  0
}

test "a plan has as many steps as a full search finds" (
  width: SmallSide,
  height: SmallSide,
  wanted: SmallSide,
  memory: Percent,
  scratch: Percent,
) {
  grid = Dimensions { width, height }
  limits = Limits {
    memory: 4 * width * (height + 6) * memory / 100,
    scratch: journal_allowance + 4 * width * height * scratch / 100,
  }

  expect (plan(grid, wanted, limits)?.steps else 0) == most_steps_by_search(grid, wanted, limits)
}

const large = Dimensions { width: 30_000, height: 30_000 }

test "either limit can be the one that decides" {
  expect plan(large, 100_000, Limits { memory: 64 << 20, scratch: 1 << 40 })?.steps == 1286
  expect plan(large, 100_000, Limits { memory: 1 << 40, scratch: 64 << 20 })?.steps == 506
  expect plan(large, 1, Limits { memory: 1 << 40, scratch: 100_000 }) is none
}

test "what the steps leave over goes to a larger tile" {
  tiling = plan(large, 100, Limits { memory: 64 << 20, scratch: 128 << 20 }) else panic("it fits")
  expect tiling.steps == 100 and tiling.tile == Dimensions { width: 3659, height: 3659 }
}

test "a grid that fits whole takes all of its steps in one pass" {
  expect plan(large, max_step, Limits { memory: 1 << 40, scratch: 1 << 40 })
    == Tiling { grid: large, tile: large, steps: max_step }
}

test "the largest numbers don't overflow" {
  grid = Dimensions { width: each(1, max_side), height: each(1, max_side) }
  limits = Limits {
    memory: each(1 << 59, Int.max_value()),
    scratch: each(1 << 57, Int.max_value()),
  }

  expect plan(grid, each(1, max_side - 1, max_step), limits) is not none
}
