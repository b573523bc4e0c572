// Moves rectangles of cells between a file and a window.
import crc
import io
import ./geometry { Rect, cell_bytes }
import ./window { Window, spare_rows }

part proofs/cell_file

// Larger reads and writes are hardly faster. The plan has no room for a buffer, since a sweep takes
// the window's spare rows, so this much counts as the program's own memory.
const batch_bytes = 64 * 1024

// A part of a file that holds `area` row by row, from the byte at `start`.
pub data Region { start: Int, area: Rect }

pub fn Region.end(self) -> Int { @start + cell_bytes * @area.cell_count() }

pub spec fn Region.offset_of(self, x: Int, y: Int) -> Int {
  @start + cell_bytes * ((y - @area.top) * (@area.right - @area.left) + x - @area.left)
}

// Whether `size` bytes from `at` are in the region, and hold no cell that's outside `part`.
pub spec fn Region.only_has(self, part: Rect, at: Int, size: Int) -> Bool {
  @start <= at
    and at + size <= @offset_of(@area.left, @area.bottom)
    and every y in @area.top..@area.bottom {
      every x in @area.left..@area.right {
        if at - cell_bytes < @offset_of(x, y) < at + size { part.has(x, y) }
      }
    }
}

// Calls `f` with each batch of `part` in the file's order, its offset, and a buffer of its size. A
// batch is contiguous in the file: a few rows, or a stretch of a long one.
fn each_batch<E>(
  region: Region,
  part: Rect,
  window_area: Rect,
  f: fn(Rect, Int, edit [u8]) fails E,
) {
  require region.area.contains(part)

  row_bytes = cell_bytes * part.width()
  batch_rows = if part.width() == region.area.width() {
    (batch_bytes / row_bytes).clamp(1, spare_rows(window_area.height()))
  } else {
    1
  }

  batch_columns = min(part.width(), batch_bytes / cell_bytes)
  var buffer = List.filled(cell_bytes * batch_columns * batch_rows, u8(0))
  for top in part.top..part.bottom by batch_rows {
    bottom = min(top + batch_rows, part.bottom)
    for left in part.left..part.right by batch_columns {
      rows = Rect { left, top, right: min(left + batch_columns, part.right), bottom }
      offset = region.start + cell_bytes * region.area.index_of(left, top)
      proof rows_are_contiguous(region, rows)
      f(rows, offset, edit buffer[..cell_bytes * rows.cell_count()])
    }
  }
}

// Reads `part`, and keeps those of its cells that are in the window. Returns the checksum of it
// all.
pub fn read(file: io.File, region: Region, part: Rect, edit window: Window) -> u32 {
  claim before io.File.read_at(source, at, buffer) {
    source.name == file.name and region.only_has(part, at, buffer.size)
  }

  var checksum = u32(0)
  window_area = window.area
  each_batch(region, part, window_area, (rows, offset, edit buffer) => {
    if file.read_at(offset, edit buffer) < buffer.size { fail file.error(:changed) }
    checksum = crc.crc32c(checksum, buffer)
    kept = rows.overlap(window_area) else return
    for y in kept.top..kept.bottom {
      decode(buffer[cell_bytes * rows.index_of(kept.left, y)..], edit window.row(kept, y))
    }
  })

  checksum
}

// Writes `part` from the window, and returns its checksum.
pub fn write(file: io.File, region: Region, part: Rect, window: Window) -> u32 {
  claim before io.File.write_at(written, at, bytes) {
    written.name == file.name and region.only_has(part, at, bytes.size)
  }

  var checksum = u32(0)
  each_batch(region, part, window.area, (rows, offset, edit buffer) => {
    for y in rows.top..rows.bottom {
      encode(window.row(rows, y), edit buffer[cell_bytes * rows.index_of(rows.left, y)..])
    }

    checksum = crc.crc32c(checksum, buffer)
    file.write_at(offset, buffer)
  })

  checksum
}

simd fn decode(bytes: [u8], edit cells: [u32]) {
  require cell_bytes * cells.size <= bytes.size

  for i in 0..cells.size { cells[i] = bytes.load_le32(cell_bytes * i) }
}

simd fn encode(cells: [u32], edit bytes: [u8]) {
  require cell_bytes * cells.size <= bytes.size

  for i in 0..cells.size { bytes.store_le32(cell_bytes * i, cells[i]) }
}
