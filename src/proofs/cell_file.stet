// Lemmas about where a rectangle's cells are in a file.
part of cell_file

// One row, or several whole ones, have no other cells between them.
proof fn rows_are_contiguous(region: Region, rows: Rect) {
  require region.area.contains(rows), rows.height() == 1 or rows.width() == region.area.width()
  claim region.only_has(rows, region.offset_of(rows.left, rows.top), cell_bytes * rows.cell_count())
}
