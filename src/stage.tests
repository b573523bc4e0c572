import ./packing { ValueRange }
import ./plain

type Width = Int where 1 <= it <= 600
type Few = Int where 1 <= it <= 7
type Depth = Int where 1 <= it <= 16

// Sends a grid through one stage, and compares it with the plain calculation. The stage doesn't
// know of the left and right edges, so only the cells that are out of their reach are compared.
fn check_stage(cells: [u32], width: Size, steps: Size, band_rows: Size, widen_at: Int) {
  height = cells.size / width
  bytes = plain.file_bytes(cells)
  var grids = List.filled(1, copy cells), traced_count = 0
  for step in 0..steps { grids.push(plain.after(grids[step], width, 1)) }
  expected = plain.file_bytes(grids[steps])

  // In each row, the first and last cells that are compared are traced, and one between them.
  last = width - 2 * steps - 1
  places = List.filled_by(3 * height, at => (at / 3, [0, 37 * at % (last + 1), last][at % 3]))
  var packed = packing.for_range(packing.range_of(bytes))
  var band = Strips(shape_for(width, steps, band_rows), packed), stage = Stage(band, steps)
  for top in 0..height + steps by band_rows {
    if top >= widen_at { packed = packed.widened(ValueRange { low: 0, high: 70_000 }) }
    band.widen(packed)
    var line = List.filled(packed.line_bytes(width), u8(0))
    for y in top..min(top + band_rows, height) {
      line.fill(0)
      expect packed.pack(bytes[4 * width * y..][..4 * width], edit line, 0)
      band.load(y - top, line)
    }

    var traces = places.map(((y, cell)) => Trace(band, y - top, cell))
    stage.advance(edit band, top, Edges { top: 0, bottom: height }, edit traces)
    for at, (y, cell) in places {
      (first, end) = traces[at].steps_in(band_rows, steps)
      for step in first..end {
        expect traces[at].values[step] == grids[step + 1][y * width + steps + cell]
        traced_count += 1
      }
    }

    var row = List.filled(4 * (width - 2 * steps), u8(0))
    for y in max(top - steps, 0)..min(top - steps + band_rows, height) {
      band.store(y + steps - top, edit line)
      packed.unpack(line, edit row)
      expect row == expected[4 * (width * y + steps)..][..row.size]
    }
  }

  expect traced_count == places.size * steps
}

test "a stage follows the plain calculation, for any packing, even one that widens on the way" (
  width: Width,
  height: Depth,
  steps: Depth,
  band_rows: Few,
  bits: plain.Bits,
  seed: u8,
) {
  cells = plain.narrow_noise((width + 2 * steps) * height, bits, seed)
  check_stage(cells, width + 2 * steps, steps, band_rows + 1, seed / 8)
}

test "full fields don't spill into each other" {
  fields = each(2..=16)
  most = u32((1 << (64 / fields)) - 1)
  low = each(u32(0), 7, most - 7)
  cells = plain.noise(300 * 12, fields).map(coin => if coin % 8 == 0 { low } else { most })
  check_stage(cells, 300, 3, 4, 99)
}

test "bands that are far from both edges take all of a stage's steps at once" {
  check_stage(plain.narrow_noise(500 * 60, each(10, 32), 0), 500, each(5, 16), 8, each(32, 99))
}
