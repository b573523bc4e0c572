// Lemmas for the claims about the scratch file's layout.
part of tile_layout

// A block fits its slot, and the slot is in the part of the file for that kind of block.
proof fn block_is_in_its_part(tiling: Tiling, block: Block) {
  require is_stored(tiling, block)

  spec from = start(tiling, block)
  spec to = end(tiling, block)
  spec ring_start = tile_slot(tiling) + right_space(tiling)
  claim right_space(tiling) >= 0 and bottom_space(tiling) >= 0
  claim if block is :new_values(_) { from == 0 and to <= tile_slot(tiling) }
  claim if block is :border(Border { edge: :right, .. }) {
    tile_slot(tiling) <= from and to <= from + right_slot(tiling) <= ring_start
  }

  claim if block is :border(Border { edge: :bottom, .. }) {
    ring_start <= from and to <= from + bottom_slot(tiling) <= file_size(tiling)
  }

  block_fits_its_slot(tiling, block)
  if block is :border(Border { owner, edge: :bottom }) {
    ring_fits(tiling, tiling.turn(owner) % ring_slots(tiling))
  }
}

proof fn block_fits_its_slot(tiling: Tiling, block: Block) {
  require is_stored(tiling, block)
  claim area(tiling, block).cell_count() < match block {
    :new_values(_) => tile_slot(tiling)
    :border(Border { edge: :right, .. }) => right_slot(tiling)
    :border(Border { edge: :bottom, .. }) => bottom_slot(tiling)
  }

  spec cells = area(tiling, block)
  match block {
    :new_values(_) => area_grows(cells, tiling.tile.width, tiling.tile.height)
    :border(Border { edge: :right, .. }) => area_grows(cells, tiling.steps, tiling.tile.height)
    :border(Border { edge: :bottom, .. }) => area_grows(cells, tiling.tile.width, tiling.steps)
  }
}

proof fn area_grows(rect: Rect, width: Int, height: Int) {
  require rect.width() <= width, rect.height() <= height
  claim rect.cell_count() <= width * height
}

proof fn ring_fits(tiling: Tiling, slot: Int) {
  require tiling.tile.height < tiling.grid.height, 0 <= slot < ring_slots(tiling)
  claim (slot + 1) * bottom_slot(tiling) <= bottom_space(tiling)
}

proof fn slots_differ(first: Int, second: Int, slots: Int, size: Int) {
  require 0 <= first < second < first + slots, size > 0
  claim (first % slots) * size + size <= (second % slots) * size
    or (second % slots) * size + size <= (first % slots) * size
}

// A block is apart from every other border that's still needed when it's written.
pub proof fn needed_borders_are_apart(tiling: Tiling, block: Block) {
  require is_stored(tiling, block)
  claim every border: Border {
    if is_needed(tiling, border, writer(block)) and block != :border(border) {
      are_apart(tiling, :border(border), block)
    }
  }

  prove every border: Border {
    every reader: Tile {
      if tiling.saves(border)
          and tiling.has(reader)
          and reads(reader, border)
          and block != :border(border)
          and tiling.turn(border.owner) <= tiling.turn(writer(block)) <= tiling.turn(reader) {
        are_apart(tiling, :border(border), block)
      }
    }
  } by {
    borders_outlive_their_readers(tiling, border, reader, block)
  }
}
