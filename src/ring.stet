// Pieces of old rows, and the scratch file that keeps them during a pass in bands.
//
// The file is a ring. Positions count all the bytes that the pass has saved, so they only grow.
import crc
import io
import ./banding { Banding, header_bytes }
import ./geometry { cell_bytes, stored_cell }
import ./grid_folder { GridFolder }
import ./model { reflected }
import ./packing { Fields, Packing }
import ./scratch { Damaged }
import ./strips { Strips }

// A few rows, each as a packed line. The buffers are kept from one piece to the next.
pub type Piece {
  pub readonly packing: Packing = packing.narrowest,
  lines: List<u8> = [],
  pub readonly cells: List<u8> = [],
}

pub fn Piece.new() -> Piece { Piece {} }

pub fn Piece.record_bytes(self) -> Size { header_bytes + @lines.size }

fn Piece.line(self, bands: Banding, row: Size) -> [u8] {
  size = @packing.line_bytes(bands.line_cells())
  @lines[row * size..][..size]
}

// The cells of a line, including its mirror images.
pub spec fn Piece.holds(self, bands: Banding, row: Int, cells: [Int]) -> Bool {
  size = @packing.line_bytes(bands.line_cells())
  row >= 0
    and (row + 1) * size <= @lines.size
    and cells.size == bands.line_cells()
    and @packing.holds(@lines[row * size..][..size], cells)
}

// A row of some stored cells, with its mirror images.
pub spec fn mirrored_row(cells: [u8], bands: Banding, y: Int) -> [Int] {
  claim result.size == bands.line_cells()
  claim every i in 0..result.size {
    result[i]
      == stored_cell(cells, y * bands.grid.width + reflected(i - bands.steps, bands.grid.width))
  }

  range_list(0, bands.line_cells()).map(
    i => Int(
      stored_cell(cells, y * bands.grid.width + reflected(i - bands.steps, bands.grid.width))
    )
  )
}

fn resize(edit buffer: List<u8>, size: Size) {
  claim buffer.size == size

  buffer.reserve(max(size - buffer.size, 0))
  buffer.grow_to(size, 0)
  buffer.truncate(size)
}

// Reads a piece that hasn't been overwritten. It keeps the packing `previous` if that holds it.
pub fn Piece.read(edit self, cells: io.File, bands: Banding, index: Size, previous: Packing?) {
  claim before io.File.read_at(file, at, buffer) {
    file.name == cells.name
      and at == bands.piece_top(index) * bands.row_bytes()
      and buffer.size == bands.rows_in(index) * bands.row_bytes()
  }

  // Each row that was read is a line, with its mirror images.
  claim if succeeds {
    last io.File.read_at(_, _, buffer) returned count
      and count == buffer.size
      and every y in 0..bands.rows_in(index) { @holds(bands, y, mirrored_row(buffer, bands, y)) }
  }

  (rows, row_bytes) = (bands.rows_in(index), bands.row_bytes())
  resize(edit @cells, rows * row_bytes)
  if cells.read_at(bands.piece_top(index) * row_bytes, edit @cells) < @cells.size {
    fail cells.error(:changed)
  }

  if previous is some(packed) and @pack(bands, rows, packed) { return }

  range = packing.range_of(@cells)
  if not @pack(bands, rows, previous?.widened(range) else packing.for_range(range)) {
    panic("the packing was chosen to hold these cells")
  }
}

// Returns false if a cell doesn't fit.
fn Piece.pack(edit self, bands: Banding, rows: Size, packed: Packing) -> Bool {
  claim if result {
    every y in 0..rows { @holds(bands, y, mirrored_row(@cells, bands, y)) }
  }

  (row_bytes, line_bytes) = (bands.row_bytes(), packed.line_bytes(bands.line_cells()))
  @packing = packed
  resize(edit @lines, rows * line_bytes)
  for y in 0..rows {
    invariant every done in 0..y { @holds(bands, done, mirrored_row(@cells, bands, done)) }

    edit line = @lines[y * line_bytes..][..line_bytes]
    if not pack_mirrored(packed, @cells[y * row_bytes..][..row_bytes], bands.steps, edit line) {
      return false
    }
  }

  true
}

// Puts the piece in a band that's packed at least as widely, from the band's row `first` on.
pub fn Piece.copy_to(self, bands: Banding, index: Size, edit band: Strips, first: Size) {
  require band.shape.cell_count == bands.line_cells()
  claim every y in 0..bands.rows_in(index) {
    every cells: List<Int> {
      if @holds(bands, y, cells) { band.holds(first + y, cells, 0) }
    }
  }

  // The band's earlier rows stay as they are.
  claim every y in 0..first {
    every cells: List<Int> {
      if (old band).holds(y, cells, 0) { band.holds(y, cells, 0) }
    }
  }

  for y in 0..bands.rows_in(index) {
    invariant every done in 0..y {
      every cells: List<Int> {
        if @holds(bands, done, cells) { band.holds(first + done, cells, 0) }
      }
    }

    line = @line(bands, y)
    if band.packing == @packing {
      band.load(first + y, line)
    } else {
      band.load(first + y, @packing.repack(line, bands.line_cells(), band.packing))
    }
  }
}

// Fills `cells` with rows of a band that has taken all of its steps, as they go in the cells file.
// By then its lines start at the grid's first column.
pub fn Piece.unpack_from(edit self, bands: Banding, band: Strips, first: Size, rows: Size) {
  claim @cells.size == rows * bands.row_bytes()
  claim every y in 0..rows {
    every cells: List<Int> {
      if band.holds(first + y, cells, 0) and cells.size == bands.grid.width {
        is_row(@cells, y, cells)
      }
    }
  }

  row_bytes = bands.row_bytes()
  resize(edit @cells, rows * row_bytes)
  resize(edit @lines, band.packing.line_bytes(bands.line_cells()))
  for y in 0..rows {
    invariant every done in 0..y {
      every cells: List<Int> {
        if band.holds(first + done, cells, 0) and cells.size == bands.grid.width {
          is_row(@cells, done, cells)
        }
      }
    }

    band.store(first + y, edit @lines)
    band.packing.unpack(@lines, edit @cells[y * row_bytes..][..row_bytes])
  }
}

spec fn is_row(stored: [u8], y: Int, cells: [Int]) -> Bool {
  every x in 0..cells.size { stored_cell(stored, y * cells.size + x) == cells[x] }
}

fn pack_mirrored(packed: Packing, row: [u8], margin: Size, edit line: [u8]) -> Bool {
  spec width = row.size / cell_bytes
  proved require row.size % cell_bytes == 0
  claim if result {
    every i in 0..width + 2 * margin {
      packed.cell(line, i) == stored_cell(row, reflected(i - margin, width))
    }
  }

  count = row.size / cell_bytes
  line.fill(0)
  proof packing.zeros_are_empty(packed, line)
  packed.pack(mirrored(row[..cell_bytes * margin]), edit line, 0)
    and packed.pack(row, edit line, margin)
    and packed.pack(mirrored(row[cell_bytes * (count - margin)..]), edit line, margin + count)
}

fn mirrored(cells: [u8]) -> List<u8> {
  proved require cells.size % cell_bytes == 0
  spec count = cells.size / cell_bytes
  claim result.size == cells.size
    and every i in 0..count { stored_cell(result, i) == stored_cell(cells, count - 1 - i) }

  var image = List.filled(cells.size, u8(0))
  for i in 0..cells.size / cell_bytes {
    image.store_le32(cell_bytes * i, cells.load_le32(cells.size - cell_bytes * (i + 1)))
  }

  image
}

// `to_step` is the step that the pass is taking the grid to.
pub type Ring { pub readonly file: io.File, bands: Banding, to_step: Int }

pub fn Ring.open(folder: GridFolder, bands: Banding, to_step: Int) -> Ring {
  claim if succeeds { result.file.name == folder.name_of(:scratch) }

  file = scratch.open(folder, bands.ring_bytes)
  if bands.ring_bytes < bands.least_ring_bytes() { fail Damaged {} }
  Ring { file, bands, to_step }
}

// A header has the fields, the base and a checksum. That also covers the step number and the
// piece's place in the grid, so a record that was left there by another piece or pass doesn't
// match.
fn Ring.header(self, piece: Piece, index: Size) -> [u8; header_bytes] {
  var header = [u8(0); header_bytes], checksum = crc.crc32c(0, piece.lines)
  for number in [@to_step, index, piece.packing.fields, Int(piece.packing.base)] {
    checksum = crc.crc32c(checksum, u64(number).le_bytes())
  }

  header.store_le32(0, u32(piece.packing.fields))
  header.store_le32(4, piece.packing.base)
  header.store_le32(8, checksum)
  header
}

// Whether `size` bytes of the file from `at` all belong to the record at this position.
spec fn Ring.is_within(self, position: Int, record_bytes: Int, at: Int, size: Int) -> Bool {
  ring_bytes = @bands.ring_bytes
  ring_bytes > 0
    and 0 <= at
    and at + size <= ring_bytes
    and every offset in at..at + size { (offset - position).floor_mod(ring_bytes) < record_bytes }
}

// Whether every byte of the file that belongs to the record at this position has been written.
spec fn Ring.has_written(self, position: Int, record_bytes: Int) -> Bool {
  @bands.ring_bytes > 0 and every byte in position..position + record_bytes {
    any io.File.write_at(_, at, bytes) returned _ {
      at <= byte % @bands.ring_bytes < at + bytes.size
    }
  }
}

// It isn't durable until the file is synced.
pub fn Ring.save(self, position: Size, index: Size, piece: Piece) {
  require piece.record_bytes() <= @bands.ring_bytes
  claim before io.File.write_at(file, at, bytes) {
    file.name == @file.name and @is_within(position, piece.record_bytes(), at, bytes.size)
  }

  claim if succeeds { @has_written(position, piece.record_bytes()) }

  @write(position, @header(piece, index))
  @write(position + header_bytes, piece.lines)
}

pub fn Ring.load(self, position: Int, index: Size, edit piece: Piece) {
  var header = [u8(0); header_bytes]
  @read(position, edit header)
  fields = Fields.of(header.load_le32(0)) else fail Damaged {}
  base = header.load_le32(4)
  if not packing.is_valid(fields, base) { fail Damaged {} }

  piece.packing = Packing { fields, base }
  resize(edit piece.lines, @bands.record_bytes(piece.packing, @bands.rows_in(index)) - header_bytes)
  @read(position + header_bytes, edit piece.lines)
  if header != @header(piece, index) { fail Damaged {} }
}

// Returns a position's offset in the file, and how many of `size` bytes come before the file's end.
fn Ring.locate(self, position: Int, size: Size) -> (Int, Size) {
  offset = position % @bands.ring_bytes
  (offset, min(size, @bands.ring_bytes - offset))
}

fn Ring.write(self, position: Int, bytes: [u8]) {
  (offset, size) = @locate(position, bytes.size)
  @file.write_at(offset, bytes[..size])
  if size < bytes.size { @file.write_at(0, bytes[size..]) }
}

fn Ring.read(self, position: Int, edit bytes: [u8]) {
  (offset, size) = @locate(position, bytes.size)
  var count = @file.read_at(offset, edit bytes[..size])
  if size < bytes.size { count += @file.read_at(0, edit bytes[size..]) }
  if count < bytes.size { fail Damaged {} }
}
