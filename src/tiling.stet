// How a pass cuts the grid into tiles, and which borders each tile saves and reads.
//
// Tiles are visited row by row. To take n steps, a tile needs the old values of every cell within n
// cells of it, which is its window. The tiles above it and to its left have been overwritten by
// then, so each of them first saves the n rows along its bottom and the n columns along its right.
import ./geometry { Coordinate, Dimensions, Rect, Side }

pub const max_step = 1_000_000_000_000_000_000

pub type Steps = Int where 1 <= it <= max_step

// `tile` is the size of every tile that the grid's edge doesn't cut short.
pub data Tiling { grid: Dimensions, tile: Dimensions, steps: Steps }
  where suits(tile.width, grid.width, steps) and suits(tile.height, grid.height, steps)

// A tile spans the grid, or is as thick as its borders, so that only its neighbors read them.
pub fn suits(tile_side: Side, grid_side: Side, steps: Steps) -> Bool {
  tile_side == grid_side or steps <= tile_side < grid_side
}

pub data Tile { column: Coordinate, row: Coordinate }

pub const first_tile = Tile { column: 0, row: 0 }

pub type Edge = bottom | right

// The old values along one edge of a tile.
pub data Border { owner: Tile, edge: Edge }

pub fn Tiling.columns(self) -> Side { (@grid.width - 1) / @tile.width + 1 }
pub fn Tiling.rows(self) -> Side { (@grid.height - 1) / @tile.height + 1 }
pub fn Tiling.tile_count(self) -> Size { @columns() * @rows() }
pub fn Tiling.has(self, tile: Tile) -> Bool { tile.column < @columns() and tile.row < @rows() }

// The number of tiles that are visited before this one.
pub fn Tiling.turn(self, tile: Tile) -> Int { tile.row * @columns() + tile.column }

pub fn Tiling.tile_after(self, tile: Tile) -> Tile? {
  require @has(tile)
  claim match result {
    some(next) => @has(next) and @turn(next) == @turn(tile) + 1
    none => @turn(tile) + 1 == @tile_count()
  }

  if tile.column + 1 < @columns() { return Tile { ..tile, column: tile.column + 1 } }
  if tile.row + 1 < @rows() { return Tile { column: 0, row: tile.row + 1 } }
  none
}

pub fn Tiling.area(self, tile: Tile) -> Rect {
  require @has(tile)

  (left, top) = (tile.column * @tile.width, tile.row * @tile.height)
  Rect {
    left,
    top,
    right: min(left + @tile.width, @grid.width),
    bottom: min(top + @tile.height, @grid.height),
  }
}

pub fn Tiling.window(self, tile: Tile) -> Rect {
  require @has(tile)

  @area(tile).grown(@steps, @grid.area())
}

// A border is saved if there's a tile beyond it.
pub fn Tiling.saves(self, border: Border) -> Bool {
  @has(border.owner) and match border.edge {
    :bottom => border.owner.row + 1 < @rows()
    :right => border.owner.column + 1 < @columns()
  }
}

pub fn Tiling.border_area(self, border: Border) -> Rect {
  require @saves(border)
  claim @area(border.owner).contains(result)

  area = @area(border.owner)
  match border.edge {
    :bottom => Rect { ..area, top: area.bottom - @steps }
    :right => Rect { ..area, left: area.right - @steps }
  }
}

pub fn Tiling.borders_saved_by(self, owner: Tile) -> List<Border> {
  claim every border: Border {
    result.has(border) == (border.owner == owner and @saves(border))
  }

  [Border { owner, edge: :bottom }, Border { owner, edge: :right }].filter(border => @saves(border))
}

// A bottom border is read by the three tiles below it, and a right border by the next tile.
pub spec fn reads(reader: Tile, border: Border) -> Bool {
  owner = border.owner
  match border.edge {
    :bottom => reader.row == owner.row + 1 and -1 <= reader.column - owner.column <= 1
    :right => reader.row == owner.row and reader.column == owner.column + 1
  }
}

pub fn Tiling.borders_read_by(self, reader: Tile) -> List<Border> {
  require @has(reader)
  claim every border: Border {
    result.has(border) == (@saves(border) and reads(reader, border))
  }

  Tile { column, row } = reader
  var borders = List<Border>()
  if row > 0 {
    for above in max(column - 1, 0)..min(column + 2, @columns()) {
      invariant every border: Border {
        borders.has(border)
          == (border.edge is :bottom and reads(reader, border) and border.owner.column < above)
      }

      borders.push(Border { owner: Tile { column: above, row: row - 1 }, edge: :bottom })
    }
  }

  if column > 0 {
    borders.push(Border { owner: Tile { column: column - 1, row }, edge: :right })
  }

  borders
}

// No overwrite destroys a value that a later tile needs: it's in a border that's saved first, and
// that the later tile reads.
pub proof fn needed_values_are_saved(tiling: Tiling, owner: Tile, reader: Tile, x: Int, y: Int) {
  require tiling.has(owner), tiling.has(reader), tiling.turn(owner) < tiling.turn(reader)
  require tiling.area(owner).has(x, y), tiling.window(reader).has(x, y)

  spec border = Border { owner, edge: if owner.row < reader.row { :bottom } else { :right } }
  claim tiling.saves(border) and reads(reader, border) and tiling.border_area(border).has(x, y)
}

// Every cell is in exactly one tile.
pub proof fn tiles_cover_the_grid(tiling: Tiling, tile: Tile, x: Coordinate, y: Coordinate) {
  require tiling.grid.area().has(x, y)
  claim (tiling.has(tile) and tiling.area(tile).has(x, y))
    == (tile.column == x / tiling.tile.width and tile.row == y / tiling.tile.height)
}
