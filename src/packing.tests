import ./plain

type Count = Int where 1 <= it <= 300

test "cells of any range come back from a line, and from a wider one" (
  count: Count,
  bits: plain.Bits,
  seed: u16,
  outlier: u32,
) {
  cells = plain.file_bytes(plain.narrow_noise(count, bits, seed))
  packing = for_range(range_of(cells))
  var line = List.filled(packing.line_bytes(count), u8(0))
  var unpacked = List.filled(cells.size, u8(0))
  cut = Int(seed) % count
  expect packing.pack(cells[cell_bytes * cut..], edit line, cut)
  expect packing.pack(cells[..cell_bytes * cut], edit line, 0)
  packing.unpack(line, edit unpacked)
  expect unpacked == cells

  wider = packing.widened(ValueRange { low: outlier, high: outlier })
  expect wider.range().low <= outlier <= wider.range().high
  unpacked.fill(0)
  wider.unpack(packing.repack(line, count, wider), edit unpacked)
  expect unpacked == cells
}

test "a range gets the narrowest fields that hold its groups of eight" {
  top = u32.max_value()
  expect for_range(ValueRange { low: 0, high: 999 }) == Packing { fields: 6, base: 0 }
  expect for_range(ValueRange { low: 400, high: 599 }) == Packing { fields: 8, base: 376 }
  expect for_range(ValueRange { low: 7, high: 256 }).fields == 7
  expect for_range(ValueRange { low: top, high: top }) == Packing { fields: 16, base: top - 15 }
  expect for_range(ValueRange { low: 0, high: top }) == widest
}

test "packing finds a cell that doesn't fit" (range: ValueRange, count: Count, anywhere: u32) {
  packing = for_range(range)
  ValueRange { low, high } = packing.range()
  odd_one = each(anywhere, low -% 1, high +% 1, low, high)
  var cells = List.filled(count, low), line = List.filled(packing.line_bytes(count), u8(0))
  cells[Int(anywhere) % count] = odd_one
  expect packing.pack(plain.file_bytes(cells), edit line, 0) == (low <= odd_one <= high)
}
