// How readings are stored. A record of the probe log has a series for each of several probes.
import ./probe_log { Damaged }

// Readings of one probe with none left out. `probe` is its place in its list, and the first reading
// is at the step `first` times its interval.
//
// Each is stored as its excess over `lowest`, in as few bytes as the highest needs. On a small
// grid, writing four bytes for each would take longer than the steps do.
pub data Series { probe: Size, first: Int, count: Size, lowest: u32, width: Width, excesses: [u8] }

type Width = Int where 0 <= it <= 4

const header_bytes = 17

pub fn Series.value(self, index: Size) -> u32 {
  var excess = u32(0)
  for byte in 0..@width {
    excess |= u32(@excesses[byte * @count + index]) << (8 * byte)
  }

  @lowest + excess
}

// The lowest bytes of all the excesses come first, and then the next.
pub simd fn put(edit body: List<u8>, probe: Size, first: Int, values: [u32]) {
  var lowest = u32.max_value(), highest = u32(0)
  for value in values {
    (lowest, highest) = (min(lowest, value), max(highest, value))
  }

  width = (32 - (highest - lowest).leading_zeros()).ceil_div(8)

  body.put_le16(u16(probe))
  body.put_le16(u16(values.size))
  body.put_le64(u64(first))
  body.put_le32(lowest)
  body.push(u8(width))
  for byte in 0..width {
    body.grow_by(values.size, 0)
    edit stored = body[body.size - values.size..][..values.size]
    for at, value in values { stored[at] = u8.wrap((value -% lowest) >> (8 * byte)) }
  }
}

pub fn each_in<E>(body: [u8], f: fn(Series) fails E) {
  var at = 0
  while at < body.size {
    header = body.slice(at, at + header_bytes) else fail Damaged {}
    (probe, count) = (Int(header.load_le16(0)), Int(header.load_le16(2)))
    first = Int.of(header.load_le64(4)) else fail Damaged {}
    width = Width.of(header[16]) else fail Damaged {}
    at += header_bytes
    excesses = body.slice(at, at + width * count) else fail Damaged {}
    f(Series { probe, first, count, lowest: header.load_le32(12), width, excesses })
    at += excesses.size
  }
}
