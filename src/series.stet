// How readings are stored. A record of the probe log has a series for each of several probes.
import ./geometry { cell_bytes }
import ./probe_log { Damaged }

// Readings of one probe with none left out, as little-endian numbers. `probe` is its place in its
// list, and the first reading is at the step `first` times its interval.
pub data Series { probe: Size, first: Int, values: [u8] }

const header_bytes = 12

pub fn Series.count(self) -> Size { @values.size / cell_bytes }

pub fn put(edit body: List<u8>, series: Series) {
  body.put_le16(u16(series.probe))
  body.put_le16(u16(series.count()))
  body.put_le64(u64(series.first))
  body.extend(series.values)
}

pub fn each<E>(body: [u8], f: fn(Series) fails E) {
  var at = 0
  while at < body.size {
    header = body.slice(at, at + header_bytes) else fail Damaged {}
    first = Int.of(header.load_le64(4)) else fail Damaged {}
    start = at + header_bytes
    at = start + cell_bytes * Int(header.load_le16(2))
    f(Series {
      probe: header.load_le16(0),
      first,
      values: body.slice(start, at) else fail Damaged {},
    })
  }
}
