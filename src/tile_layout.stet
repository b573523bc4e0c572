// Where a pass in tiles puts each block in the scratch file. Positions and sizes here count cells.
//
// The file has one slot for a tile's new values, two for right borders, and a ring of slots for
// bottom borders. A border is dropped when a later one is written over it. Every slot has room for
// one more cell, which holds the block's checksum.
import ./geometry { Rect }
import ./tiling { Border, Tile, Tiling, reads }

part proofs/tile_layout

pub type Block = new_values(Tile) | border(Border)

// Whether a pass ever writes this block.
pub fn is_stored(tiling: Tiling, block: Block) -> Bool {
  match block {
    :new_values(tile) => tiling.has(tile)
    :border(border) => tiling.saves(border)
  }
}

pub fn area(tiling: Tiling, block: Block) -> Rect {
  require is_stored(tiling, block)

  match block {
    :new_values(tile) => tiling.area(tile)
    :border(border) => tiling.border_area(border)
  }
}

fn tile_slot(tiling: Tiling) -> Int { tiling.tile.width * tiling.tile.height + 1 }
fn right_slot(tiling: Tiling) -> Int { tiling.steps * tiling.tile.height + 1 }
fn bottom_slot(tiling: Tiling) -> Int { tiling.steps * tiling.tile.width + 1 }

// A bottom border's last reader is below it and one to the right, if there's such a tile.
fn ring_slots(tiling: Tiling) -> Int {
  if tiling.tile.width == tiling.grid.width { 2 } else { tiling.columns() + 2 }
}

fn right_space(tiling: Tiling) -> Int {
  if tiling.tile.width == tiling.grid.width { 0 } else { 2 * right_slot(tiling) }
}

// With several columns, this is a little more than the ring takes. The exact size jumps up and down
// with the number of columns, and the planner needs one that only grows with the steps and the
// tile.
fn bottom_space(tiling: Tiling) -> Int {
  if tiling.tile.height == tiling.grid.height { return 0 }
  if tiling.tile.width == tiling.grid.width { return 2 * bottom_slot(tiling) }
  (tiling.steps + 1) * (tiling.grid.width + 3 * tiling.tile.width)
}

pub fn file_size(tiling: Tiling) -> Int {
  tile_slot(tiling) + right_space(tiling) + bottom_space(tiling)
}

pub fn start(tiling: Tiling, block: Block) -> Int {
  require is_stored(tiling, block)
  claim never panics

  match block {
    :new_values(_) => 0
    :border(Border { owner, edge: :right }) => {
      tile_slot(tiling) + (tiling.turn(owner) % 2) * right_slot(tiling)
    }
    :border(Border { owner, edge: :bottom }) => {
      slot = tiling.turn(owner) % ring_slots(tiling)
      proof ring_fits(tiling, slot)
      tile_slot(tiling) + right_space(tiling) + slot * bottom_slot(tiling)
    }
  }
}

pub spec fn end(tiling: Tiling, block: Block) -> Int {
  if not is_stored(tiling, block) { return 0 }
  start(tiling, block) + area(tiling, block).cell_count() + 1
}

pub spec fn writer(block: Block) -> Tile {
  match block {
    :new_values(tile) => tile
    :border(border) => border.owner
  }
}

spec fn are_apart(tiling: Tiling, a: Block, b: Block) -> Bool {
  is_stored(tiling, a)
    and is_stored(tiling, b)
    and (end(tiling, a) <= start(tiling, b) or end(tiling, b) <= start(tiling, a))
}

// Whether a border has been saved by this tile's visit, and will be read at or after it.
pub spec fn is_needed(tiling: Tiling, border: Border, tile: Tile) -> Bool {
  tiling.saves(border) and tiling.turn(border.owner) <= tiling.turn(tile) and any reader: Tile {
    tiling.has(reader) and reads(reader, border) and tiling.turn(tile) <= tiling.turn(reader)
  }
}

// No block lies outside the file.
pub proof fn blocks_fit_the_file(tiling: Tiling, block: Block) {
  require is_stored(tiling, block)
  claim 0 <= start(tiling, block) and end(tiling, block) <= file_size(tiling)

  block_is_in_its_part(tiling, block)
}

// Nothing is written over a border from its owner's visit to the end of any reader's.
pub proof fn borders_outlive_their_readers(
  tiling: Tiling,
  border: Border,
  reader: Tile,
  other: Block,
) {
  require tiling.saves(border), tiling.has(reader), reads(reader, border)
  require is_stored(tiling, other), other != :border(border)
  require tiling.turn(border.owner) <= tiling.turn(writer(other)) <= tiling.turn(reader)
  claim are_apart(tiling, :border(border), other)

  block_is_in_its_part(tiling, :border(border))
  block_is_in_its_part(tiling, other)
  if other is :border(later) and later.edge == border.edge {
    (first, second) = (tiling.turn(border.owner), tiling.turn(later.owner))
    match border.edge {
      :right => slots_differ(first, second, 2, right_slot(tiling))
      :bottom => {
        // The last reader comes before the ring has gone all the way around.
        prove tiling.turn(reader) - first < ring_slots(tiling)
        slots_differ(first, second, ring_slots(tiling), bottom_slot(tiling))
      }
    }
  }
}
