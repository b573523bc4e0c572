// Packed lines in memory, laid out so that the neighbors of a vector's cells are whole vectors.
//
// A line is cut into strips of equal length, one for each field of each lane. The line's vector x
// holds cell x of every strip. So a step needs no shuffles, except to carry each strip on into the
// next, which `extend` does once for several steps.
import cpu/simd512
import ./geometry { max_side }
import ./packing { Packing, field_of, lanes, word_bytes, word_of }

part proofs/strips

pub type Vector = [u64; lanes]

pub const vector_bytes = lanes * word_bytes

// The vectors that are stepped together. A row has room for a block on either side.
pub const block = 8

pub data StripsShape {
  cell_count: Size,  // in a line
  overhang: Size,    // the vectors that `extend` adds to a line
  height: Size,
} where 0 < cell_count <= 3 * max_side and overhang <= cell_count

// From the start of one row to the next. It's odd, which spreads a column over the cache's sets.
fn StripsShape.stride_in(self, packed: Packing) -> Size {
  (packed.vector_count(@cell_count) + @overhang + 2 * block + 2) | 1
}

pub fn StripsShape.has_lines_of(self, other: StripsShape) -> Bool {
  @cell_count == other.cell_count and @overhang == other.overhang
}

pub fn StripsShape.most_bytes(self) -> Int { vector_bytes * @stride_in(packing.widest) * @height }

pub type Strips {
  pub readonly shape: StripsShape,
  pub readonly packing: Packing,
  pub vectors: List<Vector>,
}

// There's room for the widest packing, which takes no memory until it's used. A new list for each
// wider packing would leave the old ones in the heap, beyond the memory limit.
pub fn Strips.new(shape: StripsShape, packed: Packing) -> Strips {
  var rows = Strips { shape, packing: packed, vectors: [] }
  rows.vectors.reserve(shape.most_bytes() / vector_bytes)
  rows.reuse(packed)
  rows
}

pub fn Strips.stride(self) -> Size { @shape.stride_in(@packing) }

// The length of a strip.
pub fn Strips.length(self) -> Size { @packing.vector_count(@shape.cell_count) }

pub spec fn vector_at(vectors: [Vector], stride: Int, y: Int, x: Int) -> Vector {
  vectors.get(y * stride + x) else [u64(0); lanes]
}

// Whether a line's vector `x` has the right cell of each strip, as far as `cells` goes.
pub spec fn holds_cells(
  vector: Vector,
  packed: Packing,
  length: Int,
  x: Int,
  cells: [Int],
) -> Bool {
  every lane in 0..lanes {
    every field in 0..packed.fields {
      index = (field * lanes + lane) * length + x
      if 0 <= index < cells.size { packed.value(vector[lane], field) == cells[index] }
    }
  }
}

// Whether a row's line starts with these cells, and each strip goes on for `overhang` more of them.
pub spec fn Strips.holds(self, y: Int, cells: [Int], overhang: Int) -> Bool {
  cells.size <= @shape.cell_count and every x in block..block + @length() + overhang {
    holds_cells(vector_at(@vectors, @stride(), y, x), @packing, @length(), x - block, cells)
  }
}

// Whether every row but one is just as it is in `earlier`.
pub spec fn Strips.keeps_other_rows(self, earlier: Strips, changed: Int) -> Bool {
  every y: Size {
    every x in 0..@stride() {
      if y != changed {
        vector_at(@vectors, @stride(), y, x) == vector_at(earlier.vectors, @stride(), y, x)
      }
    }
  }
}

// Whether each line has all the cells that it has in `earlier`, with this overhang.
pub spec fn Strips.keeps_lines_of(self, earlier: Strips, overhang: Int) -> Bool {
  every y in 0..@shape.height {
    every cells: List<Int> {
      if earlier.holds(y, cells, 0) { @holds(y, cells, overhang) }
    }
  }
}

// A whole row, whose line starts at the vector `block`.
pub fn Strips.row(self, y: Size) -> edit [Vector] { @vectors[y * @stride()..][..@stride()] }

fn Strips.line(self, y: Size) -> edit [Vector] { @vectors[y * @stride() + block..][..@length()] }

// Takes a line as `Packing.pack` leaves it.
pub fn Strips.load(edit self, y: Size, line: [u8]) {
  claim @keeps_other_rows(old self, y)
  claim every at in 0..y * @stride() {
    vector_at(@vectors, 0, 0, at) == vector_at(old @vectors, 0, 0, at)
  }

  claim every cells: List<Int> {
    if @packing.holds(line, cells) and cells.size <= @shape.cell_count { @holds(y, cells, 0) }
  }

  interleave(line, edit @line(y))
  prove every cells: List<Int> {
    if @packing.holds(line, cells) and cells.size <= @shape.cell_count { @holds(y, cells, 0) }
  } by {
    line_gives_row(self, y, line, cells)
  }
}

pub fn Strips.store(self, y: Size, edit line: [u8]) {
  claim every cells: List<Int> {
    if @holds(y, cells, 0) { @packing.holds(line, cells) }
  } by {
    row_gives_line(self, y, line, cells)
  }

  deinterleave(@line(y), edit line)
}

// Follows each strip with the start of the next one.
pub simd fn Strips.extend(edit self) {
  claim @keeps_lines_of(old self, @shape.overhang)

  simd512.enable()
  (length, overhang, bits) = (@length(), @shape.overhang, @packing.bits())
  for y in 0..@shape.height {
    invariant every other in 0..@shape.height {
      if other < y {
        is_extended(self, old self, other)
      } else {
        is_same_row(self, old self, other)
      }
    }

    extend_row(edit @row(y), length, overhang, bits)
  }

  proof extending_keeps_lines(self, old self)
}

inline fn extend_row(edit row: [Vector], length: Size, overhang: Size, bits: Size) {
  proved require length > 0
  claim every x in 0..row.size {
    if block + length <= x < block + length + overhang {
      is_next_strips(row[x], row[x - length], bits)
    } else {
      row[x] == (old row)[x]
    }
  }

  for at in block..block + overhang { row[length + at] = next_strips(row[at], bits) }
}

// Moves each lane down by one. The first comes around to the last, with its fields moved down.
inline fn next_strips(start: Vector, bits: Size) -> Vector {
  claim is_next_strips(result, start, bits)

  var next = [u64(0); lanes]
  for lane in 0..lanes { next[lane] = start[(lane + 1) % lanes] }
  for lane in 0..lanes {
    next[lane] >>= if lane == lanes - 1 { bits } else { 0 }
  }

  next
}

// Changes the packing of rows that are about to be loaded again.
pub fn Strips.reuse(edit self, packed: Packing) {
  @packing = packed
  @vectors.grow_to(@stride() * @shape.height, [u64(0); lanes])
}

// Keeps every line's cells. It does nothing if they're packed that way already.
pub fn Strips.widen(edit self, wider: Packing) {
  require wider.fields <= @packing.fields
  claim @packing == wider
  claim if wider == old @packing {
    @vectors == old @vectors
  } else {
    @keeps_lines_of(old self, @shape.overhang)
  }

  if wider == @packing { return }

  (narrow, stride, length) = (@packing, @stride(), @length())
  var line = List.filled(narrow.line_bytes(@shape.cell_count), u8(0))
  @reuse(wider)

  // The rows move apart, so the last goes first.
  for y in reverse 0..@shape.height {
    invariant every done in y..@shape.height {
      every cells: List<Int> {
        if (old self).holds(done, cells, 0) { @holds(done, cells, 0) }
      }
    }

    invariant every at in 0..y * stride {
      vector_at(@vectors, 0, 0, at) == vector_at(old @vectors, 0, 0, at)
    }

    deinterleave(@vectors[y * stride + block..][..length], edit line)
    prove is_interleaved(old self, y, line)
    prove every cells: List<Int> {
      if (old self).holds(y, cells, 0) { narrow.holds(line, cells) }
    } by {
      row_gives_line(old self, y, line, cells)
    }

    @load(y, narrow.repack(line, @shape.cell_count, wider))
    prove stride <= @stride()
  }

  @extend()
}

simd fn interleave(line: [u8], edit vectors: [Vector]) {
  require line.size == vector_bytes * vectors.size
  claim have_same_words(line, vectors, vectors.size, 0)

  simd512.enable()
  length = vectors.size
  whole = length - length % lanes
  for group in 0..whole / lanes {
    invariant have_same_words(line, vectors, group * lanes, 0)

    x = group * lanes
    var square = [[u64(0); lanes]; lanes]
    for lane in 0..lanes {
      words = line[word_bytes * (lane * length + x)..][..vector_bytes]
      for i in 0..lanes { square[lane][i] = words.load_le64(word_bytes * i) }
    }

    edit part = vectors[x..][..lanes]
    for i in 0..lanes {
      for lane in 0..lanes { part[i][lane] = square[lane][i] }
    }
  }

  for lane in 0..lanes {
    for x in whole..length {
      vectors[x][lane] = line.load_le64(word_bytes * (lane * length + x))
    }
  }
}

simd fn deinterleave(vectors: [Vector], edit line: [u8]) {
  require line.size == vector_bytes * vectors.size
  claim have_same_words(line, vectors, vectors.size, 0)

  simd512.enable()
  length = vectors.size
  whole = length - length % lanes
  for group in 0..whole / lanes {
    x = group * lanes
    part = vectors[x..][..lanes]
    var loaded = [[u64(0); lanes]; lanes], square = [[u64(0); lanes]; lanes]
    for i in 0..lanes { loaded[i] = part[i] }
    for lane in 0..lanes {
      for i in 0..lanes { square[lane][i] = loaded[i][lane] }
    }

    prove every lane in 0..lanes {
      every i in 0..lanes { square[lane][i] == vectors[x + i][lane] }
    }

    for lane in 0..lanes {
      invariant every done in 0..lane {
        every at in x..x + lanes { vectors[at][done] == word_of(line, done * length + at) }
      }

      store_vector(edit line, lane * length + x, square[lane])
    }
  }

  for lane in 0..lanes {
    for x in whole..length {
      invariant have_same_words(line, vectors, whole, lane)
      invariant every done in whole..x {
        vectors[done][lane] == word_of(line, lane * length + done)
      }

      line.store_le64(word_bytes * (lane * length + x), vectors[x][lane])
    }
  }
}

inline fn store_vector(edit line: [u8], first: Size, vector: Vector) {
  claim every word in 0..line.size / word_bytes {
    word_of(line, word)
      == if first <= word < first + lanes { vector[word - first] } else { word_of(old line, word) }
  }

  edit words = line[word_bytes * first..][..vector_bytes]
  for i in 0..lanes { words.store_le64(word_bytes * i, vector[i]) }
}
