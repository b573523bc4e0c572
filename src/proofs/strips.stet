// Lemmas about where a line's cells are among a row's vectors.
part of strips

// The words agree in the first `count` vectors, and in the first `whole_lanes` lanes of the rest.
spec fn have_same_words(line: [u8], vectors: [Vector], count: Int, whole_lanes: Int) -> Bool {
  every lane in 0..lanes {
    every x in 0..vectors.size {
      if x < count or lane < whole_lanes {
        vectors[x][lane] == word_of(line, lane * vectors.size + x)
      }
    }
  }
}

spec fn is_interleaved(rows: Strips, y: Int, line: [u8]) -> Bool {
  line.size == vector_bytes * rows.length() and every lane in 0..lanes {
    every x in block..block + rows.length() {
      vector_at(rows.vectors, rows.stride(), y, x)[lane]
        == word_of(line, lane * rows.length() + x - block)
    }
  }
}

proof fn line_gives_row(rows: Strips, y: Int, line: [u8], cells: [Int]) {
  require is_interleaved(rows, y, line),
    rows.packing.holds(line, cells),
    cells.size <= rows.shape.cell_count
  claim rows.holds(y, cells, 0)
}

proof fn row_gives_line(rows: Strips, y: Int, line: [u8], cells: [Int]) {
  require is_interleaved(rows, y, line), rows.holds(y, cells, 0)
  claim rows.packing.holds(line, cells)

  spec length = rows.length()
  prove every i in 0..cells.size { rows.packing.cell(line, i) == cells[i] } by {
    prove i < lanes * rows.packing.fields * length
    (strip, x) = (i / length, i % length)
    (field, lane) = (strip / lanes, strip % lanes)
    prove field < rows.packing.fields and i == (field * lanes + lane) * length + x
    prove holds_cells(
      vector_at(rows.vectors, rows.stride(), y, block + x),
      rows.packing,
      length,
      x,
      cells,
    )
    packing.cell_is_in_word(rows.packing, line, field, lane * length + x)

    // So the line and the row have the cell in the same field of the same word.
    word = vector_at(rows.vectors, rows.stride(), y, block + x)[lane]
    prove word == word_of(line, lane * length + x)
    prove rows.packing.value(word, field) == cells[i]
  }
}

spec fn is_next_strips(next: Vector, start: Vector, bits: Int) -> Bool {
  0 <= bits < 64
    and next[lanes - 1] == start[0] >> bits
    and every lane in 0..lanes - 1 { next[lane] == start[lane + 1] }
}

spec fn is_same_row(rows: Strips, earlier: Strips, y: Int) -> Bool {
  every x in 0..rows.stride() {
    vector_at(rows.vectors, rows.stride(), y, x) == vector_at(earlier.vectors, rows.stride(), y, x)
  }
}

spec fn is_extended(rows: Strips, earlier: Strips, y: Int) -> Bool {
  (stride, length) = (rows.stride(), rows.length())
  every x in block..block + length + rows.shape.overhang {
    vector = vector_at(rows.vectors, stride, y, x)
    if x < block + length {
      vector == vector_at(earlier.vectors, stride, y, x)
    } else {
      is_next_strips(vector, vector_at(rows.vectors, stride, y, x - length), rows.packing.bits())
    }
  }
}

proof fn shift_moves_fields(word: u64) {
  claim every fields in 2..=16 {
    every field in 0..15 {
      if field + 1 < fields {
        field_of(word >> (64 / fields), 64 / fields, field)
          == field_of(word, 64 / fields, field + 1)
      }
    }
  } by bits
}

proof fn next_strips_follow(
  next: Vector,
  start: Vector,
  packed: Packing,
  length: Size,
  x: Size,
  cells: [Int],
) {
  require is_next_strips(next, start, packed.bits()), holds_cells(start, packed, length, x, cells)
  require cells.size <= lanes * packed.fields * length
  claim holds_cells(next, packed, length, x + length, cells)

  shift_moves_fields(start[0])
  prove every lane in 0..lanes {
    every field in 0..packed.fields {
      index = (field * lanes + lane + 1) * length + x
      if index < cells.size { packed.value(next[lane], field) == cells[index] }
    }
  } by {
    if lane == lanes - 1 {
      prove field + 1 < packed.fields
      prove packed.value(next[lane], field) == packed.value(start[0], field + 1)
    } else {
      prove packed.value(next[lane], field) == packed.value(start[lane + 1], field)
    }
  }
}

proof fn extended_vector_holds(rows: Strips, earlier: Strips, y: Int, x: Int, cells: [Int]) {
  require rows.shape == earlier.shape, rows.packing == earlier.packing
  require is_extended(rows, earlier, y), earlier.holds(y, cells, 0)
  require block <= x < block + rows.length() + rows.shape.overhang
  decreases x
  claim holds_cells(
    vector_at(rows.vectors, rows.stride(), y, x),
    rows.packing,
    rows.length(),
    x - block,
    cells,
  )

  (stride, length) = (rows.stride(), rows.length())
  if x >= block + length {
    extended_vector_holds(rows, earlier, y, x - length, cells)
    next_strips_follow(
      vector_at(rows.vectors, stride, y, x),
      vector_at(rows.vectors, stride, y, x - length),
      rows.packing,
      length,
      x - length - block,
      cells,
    )
  }
}

proof fn extending_keeps_lines(rows: Strips, earlier: Strips) {
  require rows.shape == earlier.shape, rows.packing == earlier.packing
  require every y in 0..rows.shape.height { is_extended(rows, earlier, y) }
  claim rows.keeps_lines_of(earlier, rows.shape.overhang)

  prove every y in 0..rows.shape.height {
    every cells: List<Int> {
      every x in block..block + rows.length() + rows.shape.overhang {
        if earlier.holds(y, cells, 0) {
          holds_cells(
            vector_at(rows.vectors, rows.stride(), y, x),
            rows.packing,
            rows.length(),
            x - block,
            cells,
          )
        }
      }
    }
  } by {
    extended_vector_holds(rows, earlier, y, x, cells)
  }
}
