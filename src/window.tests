import ./geometry { Dimensions }
import ./plain

// Advances one tile of a noisy grid in a window, and compares it with the plain calculation.
fn check_tile(grid: Dimensions, tile: Rect, steps: Int, core_count: Side) {
  whole = grid.area()
  start = plain.noise(whole.cell_count(), steps)
  area = tile.grown(steps, whole)
  var window =
    Window.new(area, Dimensions { width: area.width(), height: area.height() }, core_count)
  for y in area.top..area.bottom {
    window.row(area, y).copy_from(start[y * grid.width + area.left..][..area.width()])
  }

  // Every cell of the tile is tapped.
  var taps = List<Tap>()
  for y in tile.top..tile.bottom {
    for x in tile.left..tile.right {
      taps.push(Tap { probe: taps.size, x, y, interval: 1, first_due: 1 })
    }
  }

  var tapped = taps.map(_ => List<u32>())
  window.advance(tile, steps, taps, (probe, steps_done, values) => {
    expect tapped[probe].size == steps_done
    tapped[probe].extend(values)
  })

  var expected = start
  for step in 0..steps {
    expected = plain.after(expected, grid.width, 1)
    for tap in taps {
      expect tapped[tap.probe][step] == expected[tap.y * grid.width + tap.x]
    }
  }

  expect tapped.all(values => values.size == steps)
  for y in tile.top..tile.bottom {
    expect window.row(tile, y) == expected[y * grid.width + tile.left..][..tile.width()]
  }
}

type Gap = Int where 0 <= it <= 12

test "a tile anywhere in a grid advances as the plain calculation does" (
  left: Gap,
  right: Gap,
  above: Gap,
  below: Gap,
  width: Gap,
  height: Gap,
  steps: Gap,
) {
  tile = Rect { left, top: above, right: left + width + 1, bottom: above + height + 1 }
  check_tile(Dimensions { width: tile.right + right, height: tile.bottom + below }, tile, steps, 4)
}

test "tall windows, with deep sweeps and several slabs" {
  grid = Dimensions { width: 3, height: each(90, 300, 701) }
  middle = Rect { left: 1, top: 40, right: 2, bottom: grid.height - 9 }
  check_tile(grid, each(grid.area(), middle), 19, each(1, 4))
}

test "slabs that are thinner than a sweep is deep" {
  tile = Rect { left: 0, top: 130, right: 2, bottom: 131 }
  check_tile(Dimensions { width: 2, height: 262 }, tile, 129, 2)
}

type Wait = Int where 1 <= it <= 100

test "a tap is handed over at each step where it's due, and at none that's far from one" (
  waits: List<(Wait, Wait)>,
  steps: u8,
) {
  // Their sweeps take 1, 3 and 16 steps.
  size = Dimensions { width: 1, height: each(2, 70, 490) }
  taps = List.filled_by(waits.size, probe => {
    (interval, wait) = waits[probe]
    Tap { probe, x: 0, y: 1, interval, first_due: min(wait, interval) }
  })

  var window = Window.new(size.area(), size), handed = taps.map(_ => Set<Int>())
  window.advance(size.area(), steps, taps, (probe, steps_done, values) => {
    for at in 0..values.size { handed[probe].add(steps_done + at + 1) }
  })

  for tap in taps {
    for step in tap.first_due..=steps by tap.interval { expect handed[tap.probe].has(step) }
    for step in handed[tap.probe] {
      past_due = (step - tap.first_due).floor_mod(tap.interval)
      expect min(past_due, tap.interval - past_due) < max_depth
    }
  }
}
