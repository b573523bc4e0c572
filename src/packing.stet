// Packs several cells into each 64-bit word, as many as the range of their values allows.
//
// A step never takes a value out of a range that's made of whole groups of eight, and it gives the
// same differences if a multiple of eight is taken off every cell. So cells that fit a packing
// still fit it after any number of steps, and can be stepped without being unpacked.
import cpu/simd512
import ./geometry { cell_bytes, stored_cell }

part proofs/packing

pub const word_bytes = 8

// The words in a vector.
pub const lanes = 8

const value_count = 1 << 32

pub type Fields = Int where 2 <= it <= 16

// Each word has `fields` equal fields, each of which holds a cell's value less `base`.
pub data Packing { fields: Fields, base: u32 } where is_valid(fields, base)

// It holds any cells.
pub const widest = Packing { fields: 2, base: 0 }

// No cells take less room than they do in this one.
pub const narrowest = Packing { fields: 16, base: 0 }

// Both ends are included.
pub data ValueRange { low: u32, high: u32 } where low <= high

fn field_capacity(fields: Fields) -> Int { 1 << (64 / fields) }

pub fn is_valid(fields: Fields, base: u32) -> Bool {
  base % 8 == 0 and Int(base) + field_capacity(fields) <= value_count
}

pub fn Packing.bits(self) -> Int { 64 / @fields }

pub fn Packing.range(self) -> ValueRange {
  ValueRange { low: @base, high: u32(Int(@base) + field_capacity(@fields) - 1) }
}

pub fn ValueRange.contains(self, inner: ValueRange) -> Bool {
  @low <= inner.low and inner.high <= @high
}

// Returns the narrowest packing that holds a range, with its spare room shared between both ends.
pub fn for_range(range: ValueRange) -> Packing {
  claim result.range().contains(range)

  low = Int(range.low) / 8 * 8
  needed = Int(range.high) / 8 * 8 + 8 - low
  for fields in reverse 3..=16 {
    capacity = field_capacity(fields)
    if needed <= capacity {
      base = (low - (capacity - needed) / 16 * 8).clamp(0, value_count - capacity)
      return Packing { fields, base: u32(base) }
    }
  }

  widest
}

// Returns a packing that holds all that this one does, and `range` too.
pub fn Packing.widened(self, range: ValueRange) -> Packing {
  claim result.range().contains(@range()) and result.range().contains(range)
  claim result.fields <= @fields

  own = @range()
  if own.contains(range) { return self }
  for_range(ValueRange { low: min(own.low, range.low), high: max(own.high, range.high) })
}

// Takes cells as they are in a file.
pub simd fn range_of(cells: [u8]) -> ValueRange {
  require cells.size >= cell_bytes

  simd512.enable()
  var low = u32.max_value(), high = u32(0)
  for i in 0..cells.size / cell_bytes {
    cell = cells.load_le32(cell_bytes * i)
    (low, high) = (min(low, cell), max(high, cell))
  }

  ValueRange { low, high }
}

// A packed line of cells fills the lowest field of every word, then the next field, and so on. It
// takes a whole number of vectors.
pub fn Packing.vector_count(self, cell_count: Size) -> Size { cell_count.ceil_div(lanes * @fields) }

pub fn Packing.line_bytes(self, cell_count: Size) -> Size {
  @vector_count(cell_count) * lanes * word_bytes
}

pub spec fn field_of(word: u64, bits: Int, field: Int) -> u32 {
  u32.wrap((word >> (field * bits)) & ((u64(1) << bits) - 1))
}

pub spec fn word_of(line: [u8], index: Int) -> u64 { line.le64(word_bytes * index) else 0 }

// The value in one of a word's fields.
pub spec fn Packing.value(self, word: u64, field: Int) -> Int {
  if 0 <= field < @fields { Int(@base) + field_of(word, @bits(), field) } else { @base }
}

// The same, for code.
pub inline fn Packing.read(self, word: u64, field: Size) -> u32 {
  require field < @fields
  claim result == @value(word, field)

  proof mask_gives_field(self, word, field)
  @base + (u32.wrap(word >> (field * @bits())) & u32(field_capacity(@fields) - 1))
}

// The number of cells that a line has room for.
pub spec fn Packing.room(self, line: [u8]) -> Int { line.size / word_bytes * @fields }

pub spec fn Packing.cell(self, line: [u8], index: Int) -> Int {
  opaque
  word_count = line.size / word_bytes
  if word_count == 0 { return @base }
  @value(word_of(line, index % word_count), index / word_count)
}

// Whether a line starts with these cells.
pub spec fn Packing.holds(self, line: [u8], cells: [Int]) -> Bool {
  every i in 0..cells.size { @cell(line, i) == cells[i] }
}

// Some cells in a row that are all in the same field of their words.
data Run { first_word: Size, count: Size, field: Size }

type Shift = Int where 0 <= it < 64

// Takes the rest of `count` cells that start at the line's cell `first`, once `done` of them are
// behind. Returns as many as are in one field.
inline fn Packing.next_run(self, word_count: Size, first: Size, count: Size, done: Size) -> Run {
  require first + count <= word_count * @fields, done < count
  claim 0 < result.count <= count - done and result.first_word + result.count <= word_count
  claim result.field < @fields and result.field * word_count + result.first_word == first + done

  (field, first_word) = ((first + done) / word_count, (first + done) % word_count)
  Run { first_word, count: min(word_count - first_word, count - done), field }
}

// Whether `count` cells have been put in a line from its cell `first`, and the rest is as it was.
pub spec fn Packing.has_packed(
  self,
  cells: [u8],
  count: Int,
  before: [u8],
  line: [u8],
  first: Int,
) -> Bool {
  line.size == before.size and every i in 0..@room(line) {
    if i < first or i >= first + count {
      @cell(line, i) == @cell(before, i)
    } else if @cell(before, i) == @base {
      @cell(line, i) == stored_cell(cells, i - first)
    }
  }
}

// Puts cells in a line whose fields are still zero there, starting at its cell `first`. Returns
// false if one doesn't fit, and the line is then spoiled.
pub fn Packing.pack(self, cells: [u8], edit line: [u8], first: Size) -> Bool {
  require first + cells.size / cell_bytes <= line.size / word_bytes * @fields
  claim if result {
    @has_packed(cells, cells.size / cell_bytes, old line, line, first)
  }

  count = cells.size / cell_bytes
  var used_bits = u32(0), done: Size = 0
  while done < count {
    invariant done <= count
    invariant if used_bits < field_capacity(@fields) {
      @has_packed(cells, done, old line, line, first)
    }

    run = @next_run(line.size / word_bytes, first, count, done)
    spec before = line
    edit words = line[word_bytes * run.first_word..][..word_bytes * run.count]
    run_bits = pack_run(cells[cell_bytes * done..], edit words, @base, run.field * @bits())
    proof if run_bits < field_capacity(@fields) {
      run_is_packed(self, cells[cell_bytes * done..], before, line, run)
    }

    used_bits |= run_bits
    done += run.count
  }

  Int(used_bits) < field_capacity(@fields)
}

// Fills `cells` from the start of a line.
pub fn Packing.unpack(self, line: [u8], edit cells: [u8]) {
  claim every i in 0..cells.size / cell_bytes { stored_cell(cells, i) == @cell(line, i) }

  (count, mask) = (cells.size / cell_bytes, u32(field_capacity(@fields) - 1))
  var done: Size = 0
  while done < count {
    run = @next_run(line.size / word_bytes, 0, count, done)
    edit part = cells[cell_bytes * done..][..cell_bytes * run.count]
    unpack_run(line[word_bytes * run.first_word..], edit part, @base, run.field * @bits(), mask)
    prove every i in done..done + run.count { stored_cell(cells, i) == @cell(line, i) } by {
      cell_is_in_word(self, line, run.field, run.first_word + i - done)
      mask_gives_field(self, word_of(line, run.first_word + i - done), run.field)
    }

    done += run.count
  }
}

// Returns a line of this packing in a wider one.
pub fn Packing.repack(self, line: [u8], cell_count: Size, wider: Packing) -> List<u8> {
  require wider.range().contains(@range())
  claim result.size == wider.line_bytes(cell_count)
  claim every i in 0..cell_count { wider.cell(result, i) == @cell(line, i) }

  var cells = List.filled(cell_bytes * cell_count, u8(0))
  @unpack(line, edit cells)
  var wide_line = List.filled(wider.line_bytes(cell_count), u8(0))
  proof zeros_are_empty(wider, wide_line)
  if not wider.pack(cells, edit wide_line, 0) { panic("a wider packing holds every cell") }
  wide_line
}

// Returns every bit that's set in any field. A cell below the base wraps around to a number that's
// too large for a field, so this one test finds the cells that are out of range either way.
simd fn pack_run(cells: [u8], edit words: [u8], base: u32, shift: Shift) -> u32 {
  require words.size / word_bytes <= cells.size / cell_bytes
  claim every i in 0..words.size / word_bytes {
    field = stored_cell(cells, i) -% base
    field <= result and word_of(words, i) == word_of(old words, i) | (u64(field) <<% shift)
  }

  simd512.enable()
  var used_bits = u32(0)
  for i in 0..words.size / word_bytes {
    invariant every j in 0..i { stored_cell(cells, j) -% base <= used_bits }

    field = cells.load_le32(cell_bytes * i) -% base
    used_bits |= field
    words.store_le64(word_bytes * i, words.load_le64(word_bytes * i) | (u64(field) <<% shift))
  }

  used_bits
}

simd fn unpack_run(words: [u8], edit cells: [u8], base: u32, shift: Shift, mask: u32) {
  require cells.size / cell_bytes <= words.size / word_bytes, mask <= u32.max_value() - base
  claim every i in 0..cells.size / cell_bytes {
    stored_cell(cells, i) == base + (u32.wrap(word_of(words, i) >> shift) & mask)
  }

  simd512.enable()
  for i in 0..cells.size / cell_bytes {
    field = u32.wrap(words.load_le64(word_bytes * i) >> shift) & mask
    cells.store_le32(cell_bytes * i, base + field)
  }
}
