// Sizes of grids, and rectangles of cells.

// With this limit, every offset in a grid's files fits in an Int.
pub const max_side = 1 << 28

// A cell is stored as a little-endian u32.
pub const cell_bytes = 4

// The cell at an index, among cells that are stored as they are in a file.
pub spec fn stored_cell(cells: [u8], index: Int) -> u32 { cells.le32(cell_bytes * index) else 0 }

pub type Side = Int where 1 <= it <= max_side
pub type Coordinate = Int where 0 <= it <= max_side

pub data Dimensions { width: Side, height: Side }

pub fn Dimensions.area(self) -> Rect { Rect { left: 0, top: 0, right: @width, bottom: @height } }

// At least one cell. The column `right` and the row `bottom` are just outside it.
pub data Rect { left: Coordinate, top: Coordinate, right: Coordinate, bottom: Coordinate }
  where left < right and top < bottom

pub fn Rect.width(self) -> Side { @right - @left }
pub fn Rect.height(self) -> Side { @bottom - @top }
pub fn Rect.cell_count(self) -> Size { @width() * @height() }

pub spec fn Rect.has(self, x: Int, y: Int) -> Bool { @left <= x < @right and @top <= y < @bottom }

pub fn Rect.contains(self, inner: Rect) -> Bool {
  @left <= inner.left and inner.right <= @right and @top <= inner.top and inner.bottom <= @bottom
}

// Returns this rectangle with a margin on every side, cut off at `bounds`.
pub fn Rect.grown(self, margin: Int, bounds: Rect) -> Rect {
  require margin >= 0, bounds.contains(self)

  Rect {
    left: @left - min(margin, @left - bounds.left),
    top: @top - min(margin, @top - bounds.top),
    right: @right + min(margin, bounds.right - @right),
    bottom: @bottom + min(margin, bounds.bottom - @bottom),
  }
}

pub fn Rect.overlap(self, other: Rect) -> Rect? {
  (left, right) = (max(@left, other.left), min(@right, other.right))
  (top, bottom) = (max(@top, other.top), min(@bottom, other.bottom))
  if left < right and top < bottom { Rect { left, top, right, bottom } } else { none }
}

// Returns a cell's position when this rectangle is stored row by row.
pub fn Rect.index_of(self, x: Coordinate, y: Coordinate) -> Size {
  require @left <= x < @right, @top <= y < @bottom

  (y - @top) * @width() + (x - @left)
}
