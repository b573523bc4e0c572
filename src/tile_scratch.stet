// What a pass in tiles keeps in the scratch file: the saved borders and one tile's new values.
import crc
import io
import ./cell_file { Region }
import ./geometry { cell_bytes }
import ./journal { TilePass }
import ./scratch { Damaged }
import ./tile_layout { Block }
import ./tiling { Border, Tiling }
import ./window { Window }

pub fn file_bytes(tiling: Tiling) -> Int { cell_bytes * tile_layout.file_size(tiling) }

fn region_of(tiling: Tiling, block: Block) -> Region {
  Region {
    start: cell_bytes * tile_layout.start(tiling, block),
    area: tile_layout.area(tiling, block),
  }
}

// A block's checksum also covers its step number and its place in the grid, so a block that was
// left in the slot by another tile or pass doesn't match.
fn seal(cells_checksum: u32, pass: TilePass, region: Region) -> [u8; 4] {
  area = region.area
  var checksum = cells_checksum
  for number in [pass.to_step, area.left, area.top, area.right, area.bottom] {
    checksum = crc.crc32c(checksum, u64(number).le_bytes())
  }

  checksum.le_bytes()
}

// Whether `size` bytes from `at` are all in a block's place.
pub spec fn is_in_block(tiling: Tiling, block: Block, at: Int, size: Int) -> Bool {
  tile_layout.is_stored(tiling, block)
    and cell_bytes * tile_layout.start(tiling, block) <= at
    and at + size <= cell_bytes * tile_layout.end(tiling, block)
}

// Whether `size` bytes from `at` are clear of a block's place.
pub spec fn is_clear_of(tiling: Tiling, block: Block, at: Int, size: Int) -> Bool {
  tile_layout.is_stored(tiling, block)
    and (at + size <= cell_bytes * tile_layout.start(tiling, block)
      or cell_bytes * tile_layout.end(tiling, block) <= at)
}

pub spec fn spares_borders(tiling: Tiling, block: Block, at: Int, size: Int) -> Bool {
  every border: Border {
    if tile_layout.is_needed(tiling, border, tile_layout.writer(block))
        and block != :border(border) {
      is_clear_of(tiling, :border(border), at, size)
    }
  }
}

// Copies a block from the window. It isn't durable until the file is synced.
pub fn save(file: io.File, pass: TilePass, block: Block, window: Window) {
  claim before io.File.write_at(written, at, bytes) {
    written.name == file.name and is_in_block(pass.tiling, block, at, bytes.size)
  }

  // It stays inside the file, and touches no other border that a tile has yet to read.
  claim before io.File.write_at(_, at, bytes) {
    0 <= at
      and at + bytes.size <= cell_bytes * tile_layout.file_size(pass.tiling)
      and spares_borders(pass.tiling, block, at, bytes.size)
  }

  proof {
    if tile_layout.is_stored(pass.tiling, block) {
      tile_layout.blocks_fit_the_file(pass.tiling, block)
      tile_layout.needed_borders_are_apart(pass.tiling, block)
    }
  }

  region = region_of(pass.tiling, block)
  checksum = cell_file.write(file, region, region.area, window)
  file.write_at(region.end(), seal(checksum, pass, region))
}

// Copies as much of a block as overlaps the window.
pub fn load(file: io.File, pass: TilePass, block: Block, edit window: Window) {
  claim before io.File.read_at(source, at, buffer) {
    source.name == file.name and is_in_block(pass.tiling, block, at, buffer.size)
  }

  claim before io.File.read_exact(source, at, size) {
    source.name == file.name and is_in_block(pass.tiling, block, at, size)
  }

  region = region_of(pass.tiling, block)
  checksum = cell_file.read(file, region, region.area, edit window)
  stored = file.read_exact(region.end(), cell_bytes) else fail Damaged {}
  if stored != seal(checksum, pass, region)[..] { fail Damaged {} }
}
