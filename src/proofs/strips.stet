// Lemmas about where a line's cells are among a row's vectors.
part of strips

// The words agree in the first `count` vectors, and in the first `whole_lanes` lanes of the rest.
spec fn have_same_words(line: [u8], vectors: [Vector], count: Int, whole_lanes: Int) -> Bool {
  every lane in 0..lanes {
    every x in 0..vectors.size {
      if x < count or lane < whole_lanes {
        vectors[x][lane] == word_of(line, lane * vectors.size + x)
      }
    }
  }
}

spec fn is_interleaved(rows: Strips, y: Int, line: [u8]) -> Bool {
  line.size == vector_bytes * rows.length() and every lane in 0..lanes {
    every x in block..block + rows.length() {
      vector_at(rows.vectors, rows.stride(), y, x)[lane]
        == word_of(line, lane * rows.length() + x - block)
    }
  }
}

proof fn line_gives_row(rows: Strips, y: Int, line: [u8], cells: [Int]) {
  require is_interleaved(rows, y, line),
    rows.packing.holds(line, cells),
    cells.size <= rows.shape.cell_count
  claim rows.holds(y, cells, 0)

  spec length = rows.length()
  prove every x in block..block + length {
    every lane in 0..lanes {
      every field in 0..rows.packing.fields {
        rows.packing.value(vector_at(rows.vectors, rows.stride(), y, x)[lane], field)
          == rows.packing.cell(line, (field * lanes + lane) * length + x - block)
      }
    }
  } by {
    packing.cell_is_in_word(rows.packing, line, field, lane * length + x - block)
  }
}

proof fn row_gives_line(rows: Strips, y: Int, line: [u8], cells: [Int]) {
  require is_interleaved(rows, y, line), rows.holds(y, cells, 0)
  claim rows.packing.holds(line, cells)

  spec length = rows.length()
  prove every i in 0..cells.size { rows.packing.cell(line, i) == cells[i] } by {
    prove i < lanes * rows.packing.fields * length
    (strip, x) = (i / length, i % length)
    (field, lane) = (strip / lanes, strip % lanes)
    prove field < rows.packing.fields and i == (field * lanes + lane) * length + x
    prove holds_cells(
      vector_at(rows.vectors, rows.stride(), y, block + x),
      rows.packing,
      length,
      x,
      cells,
    )
    packing.cell_is_in_word(rows.packing, line, field, lane * length + x)
  }
}
