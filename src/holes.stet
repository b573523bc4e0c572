// Gives a sparse file's holes their place on the disk. A hole reads as zeros, and can't be told
// from zeros that were written, so both are written again.
import io

// No file system has smaller holes, and each starts at a multiple of this.
const sector_bytes = 512
const piece_bytes = 1 << 20

// The file isn't durable until it's synced.
pub fn fill(file: io.File) {
  claim before io.File.write_at(written, at, bytes) {
    written.name == file.name and is_over_zeros(file.name, at, bytes)
  }

  claim if succeeds { are_filled(file.name) }

  size = file.size()
  for start in 0..size by piece_bytes {
    // Each piece begins at a sector, and the sectors before it are done.
    invariant start % sector_bytes == 0
    invariant every contents: List<u8> {
      if io.holds(file.name, contents) { are_filled_below(file.name, contents, start) }
    }

    piece = file.read_exact(start, min(piece_bytes, size - start)) else fail file.error(:changed)
    var at = 0
    while at < piece.size {
      invariant at >= 0 and (at % sector_bytes == 0 or at >= piece.size)
      invariant every contents: List<u8> {
        if io.holds(file.name, contents) {
          are_filled_below(file.name, contents, start + min(at, piece.size))
        }
      }

      end = at + blank_bytes(piece[at..])
      if end > at { file.write_at(start + at, piece[at..end]) }
      at = end + sector_bytes
    }
  }
}

// The size of the sectors at the start that are all zeros. The last may be short.
fn blank_bytes(bytes: [u8]) -> Size {
  first = bytes.find_where(byte => byte != 0) else return bytes.size
  first - first % sector_bytes
}

// Whether these bytes are zeros, and so were all those that the file had in their place.
pub spec fn is_over_zeros(name: Str, at: Int, bytes: [u8]) -> Bool {
  (every byte in bytes { byte == 0 }) and every contents: List<u8> {
    if io.holds(name, contents) {
      0 <= at and at + bytes.size <= contents.size and is_blank(contents, at, at + bytes.size)
    }
  }
}

spec fn is_blank(contents: [u8], start: Int, end: Int) -> Bool {
  every at in max(start, 0)..min(end, contents.size) { contents[at] == 0 }
}

// Whether each sector of the file that could have been a hole has been written whole. It has its
// own size for a sector, so that a larger one in the code would be refused.
pub spec fn are_filled(name: Str) -> Bool {
  every contents: List<u8> {
    if io.holds(name, contents) { are_filled_below(name, contents, contents.size) }
  }
}

spec fn are_filled_below(name: Str, contents: [u8], end: Int) -> Bool {
  every start in 0..min(end, contents.size) {
    if start % 512 == 0 and is_blank(contents, start, start + 512) {
      any io.File.write_at(file, at, bytes) returned _ {
        file.name == name and at <= start and min(start + 512, contents.size) <= at + bytes.size
      }
    }
  }
}
