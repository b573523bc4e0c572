// What it is to fill in a sparse file's holes.
import io

spec fn is_blank(contents: [u8], start: Int, end: Int) -> Bool {
  every at in max(start, 0)..min(end, contents.size) { contents[at] == 0 }
}

// Whether each sector of the file that could have been a hole has been written whole.
pub spec fn are_filled(name: Str) -> Bool {
  every contents: List<u8> {
    if io.holds(name, contents) { are_filled_below(name, contents, contents.size) }
  }
}

spec fn are_filled_below(name: Str, contents: [u8], end: Int) -> Bool {
  every start in 0..min(end, contents.size) {
    if start % 512 == 0 and is_blank(contents, start, start + 512) {
      any io.File.write_at(file, at, bytes) returned _ {
        file.name == name and at <= start and min(start + 512, contents.size) <= at + bytes.size
      }
    }
  }
}
