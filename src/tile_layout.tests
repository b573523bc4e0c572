import ./geometry { Dimensions }
import ./tiling { first_tile }

type SmallSide = Int where 1 <= it <= 12

test "in a whole pass, each border is still in place for every tile that reads it" (
  width: SmallSide,
  height: SmallSide,
  tile_width: SmallSide,
  tile_height: SmallSide,
) {
  tile = Dimensions { width: min(tile_width, width), height: min(tile_height, height) }
  steps = min(tile.width, tile.height)
  tiling = Tiling { grid: Dimensions { width, height }, tile, steps }
  var file = List<Block?>(), next: Tile? = first_tile
  file.grow_to(file_size(tiling), none)
  while next is some(current) {
    saved = tiling.borders_saved_by(current).map(border => Block.border(border))
    for block in saved + [Block.new_values(current)] {
      file[start(tiling, block)..][..area(tiling, block).cell_count() + 1].fill(block)
    }

    for border in tiling.borders_read_by(current) {
      slot = file[start(tiling, :border(border))..][..tiling.border_area(border).cell_count() + 1]
      expect slot.all(holder => holder == Block.border(border))
    }

    next = tiling.tile_after(current)
  }
}
