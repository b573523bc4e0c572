// The plain two-copy calculation that the tests compare the engine with. It calls none of the
// engine's code, and works the other way around: each cell hands out its shares.
import random

// Returns a grid, in rows of `width` cells, after this many steps.
pub fn after(start: [u32], width: Int, steps: Int) -> List<u32> {
  height = start.size / width
  var current = start.map(value => Int(value))
  for _ in 0..steps {
    var next = copy current
    for at, value in current {
      (x, y) = (at % width, at / width)
      for (to_x, to_y) in [(x, y - 1), (x, y + 1), (x - 1, y), (x + 1, y)] {
        if 0 <= to_x < width and 0 <= to_y < height {
          next[at] -= value / 8
          next[to_y * width + to_x] += value / 8
        }
      }
    }

    current = next
  }

  current.map(value => u32(value))
}

// Values from the whole range, so that one wrong neighbor still shows several steps later.
pub fn noise(count: Int, seed: Int) -> List<u32> {
  var rng = random.new(seed)
  List.filled_by(count, _ => u32(rng.below(1 << 32)))
}

pub type Bits = Int where 0 <= it <= 32

// Values from a range of this many bits, which is at the bottom, at the top or somewhere between.
pub fn narrow_noise(count: Int, bits: Bits, seed: Int) -> List<u32> {
  var rng = random.new(seed)
  highest_start = (1 << 32) - (1 << bits)
  start = [0, highest_start, rng.below(highest_start + 1)][seed % 3]
  List.filled_by(count, _ => u32(start + rng.below(1 << bits)))
}

pub fn file_bytes(cells: [u32]) -> List<u8> { cells.flat_map(cell => copy cell.le_bytes()[..]) }

test "a peak spreads, and a corner keeps what it can't give away" {
  expect after([0, 0, 0, 0, 80, 0, 0, 0, 0], 3, 1) == [0, 10, 0, 10, 40, 10, 0, 10, 0]
  expect after([87, 0, 0, 0], 2, 1) == [67, 10, 10, 0]
}

pub data Probe { name: Text, x: Int, y: Int, interval: Int }

pub fn list_text(list: [Probe]) -> Text {
  list.map(probe => "{probe.name} {probe.x} {probe.y} {probe.interval}\n").join("")
}

pub const heading = "step,probe,value\n"

pub data Reading { step: Int, name: Text, x: Int, y: Int, value: u32 }

// What's due from the step where a list is given up to another, on a grid that was `start` at 0.
pub fn due(start: [u32], width: Int, list: [Probe], from_step: Int, to_step: Int) -> List<Reading> {
  var cells = after(start, width, from_step), taken = List<Reading>()
  for step in from_step..=to_step {
    if step > from_step { cells = after(cells, width, 1) }
    for Probe { name, x, y, interval } in list {
      if step % interval == 0 {
        taken.push(Reading { step, name, x, y, value: cells[y * width + x] })
      }
    }
  }

  taken
}

pub fn lines(taken: [Reading]) -> Text {
  taken.map(reading => "{reading.step},{reading.name},{reading.value}\n").join("")
}

pub fn readings(start: [u32], width: Int, list: [Probe], from_step: Int, to_step: Int) -> Text {
  lines(due(start, width, list, from_step, to_step))
}

// A probe in each `gap`th cell, last cell first, with intervals of 1 to 3.
pub fn scattered(width: Int, height: Int, gap: Int) -> List<Probe> {
  List.filled_by((width * height).ceil_div(gap), index => {
    at = width * height - 1 - index * gap
    Probe { name: "p{index}", x: at % width, y: at / width, interval: [1, 1, 2, 1, 3][index % 5] }
  })
}
