// Takes a pass through the grid, a tile at a time. Each visit has two halves, and each half ends
// with a sync and then a journal entry:
//
// 1. Put the tile's old borders and its new values in the scratch file, and its readings in the
//    probe log. The grid is untouched, so after a crash this half starts again.
// 2. Overwrite the tile. After a crash, this half starts again from the scratch file's copy.
import cores
import io
import ./cell_file { Region }
import ./geometry { Rect }
import ./grid_folder { GridFolder }
import ./journal { Journal, TilePass }
import ./journal_file
import ./planner
import ./recorder { Recorder }
import ./scratch
import ./tile_layout
import ./tile_scratch
import ./tiling { Border, reads }
import ./window { Window }

// Visits the remaining tiles, and returns the last journal entry, which is an even one.
pub fn finish(
  folder: GridFolder,
  cells: io.File,
  start: TilePass,
  edit recorder: Recorder,
) -> Journal {
  claim if succeeds { result == :even(start.tiling.grid, start.to_step) }
  claim if succeeds { journal_file.has_journaled(folder, result) }

  // After the first, each visit takes up just what the journal has.
  claim before visit(pass: visited) {
    if journal_file.save called {
      last journal_file.save(_, saved, _) returned _ and saved == :in_tiles(visited)
    } else {
      visited == start
    }
  }

  tiling = start.tiling
  scratch_file = scratch.open(folder, tile_scratch.file_bytes(tiling))
  var window = Window.new(tiling.window(start.tile), planner.largest_window(tiling), cores.count())
  var pass = start
  loop {
    invariant pass.tiling == start.tiling and pass.to_step == start.to_step

    entry = visit(folder, cells, scratch_file, pass, edit recorder, edit window)
    :in_tiles(next) = entry else return entry
    pass = next
  }
}

// Whether the journal has recorded this tile's overwrite, with its step number.
spec fn is_journaled(pass: TilePass) -> Bool {
  pass.phase is :overwriting
    or (last journal_file.save(_, saved, _) returned _
      and saved == :in_tiles(TilePass { ..pass, phase: :overwriting }))
}

fn visit(
  folder: GridFolder,
  cells: io.File,
  scratch_file: io.File,
  pass: TilePass,
  edit recorder: Recorder,
  edit window: Window,
) -> Journal {
  // Only the scratch file is written until the journal has the overwrite, and only the grid after.
  claim before io.File.write_at(file, _, _) {
    file.name == if is_journaled(pass) { cells.name } else { scratch_file.name }
  }

  // In the grid, it writes only to its own tile.
  claim before io.File.write_at(_, at, bytes) {
    if is_journaled(pass) {
      grid_region(pass).only_has(pass.tiling.area(pass.tile), at, bytes.size)
    }
  }

  // In the scratch file, it touches no earlier tile's border that it or a later tile reads.
  claim before io.File.write_at(_, at, bytes) {
    every border: Border {
      if not is_journaled(pass)
          and border.owner != pass.tile
          and tile_layout.is_needed(pass.tiling, border, pass.tile) {
        tile_scratch.is_clear_of(pass.tiling, :border(border), at, bytes.size)
      }
    }
  }

  // The journal never vouches for a write that hasn't been synced.
  claim before journal_file.save(_, _, _) {
    after io.File.write_at(_, _, _) returned _ { io.File.sync returned _ }
  }

  claim before journal_file.save(_, _, _) {
    last io.File.sync(file) returned _
      and file.name == if is_journaled(pass) { cells.name } else { scratch_file.name }
  }

  // A tile's overwrite isn't journaled until its readings are synced.
  claim before journal_file.save(_, _, _) {
    after prepare_tile(_, _, _, _, _) returned _ { Recorder.sync returned _ }
  }

  // The next tile, which may reuse a border's slot, isn't reached until this one is durable.
  claim if succeeds {
    result == pass.after_overwrite()
      and overwrite_tile returned _
      and journal_file.has_journaled(folder, result)
  }

  window.move_to(pass.tiling.window(pass.tile))
  match pass.phase {
    :untouched => {
      prepare_tile(cells, scratch_file, pass, edit recorder, edit window)
      recorder.sync()
      scratch_file.sync()
      journal_file.save(
        folder,
        :in_tiles(TilePass { ..pass, phase: :overwriting }),
        recorder.synced,
      )
    }
    :overwriting => tile_scratch.load(scratch_file, pass, :new_values(pass.tile), edit window)
  }

  overwrite_tile(cells, pass, window)
  cells.sync()
  entry = pass.after_overwrite()
  journal_file.save(folder, entry, recorder.synced)
  entry
}

fn grid_region(pass: TilePass) -> Region { Region { start: 0, area: pass.tiling.grid.area() } }

fn prepare_tile(
  cells: io.File,
  scratch_file: io.File,
  pass: TilePass,
  edit recorder: Recorder,
  edit window: Window,
) {
  // It loads every border that the tile reads, and saves the tile's own before they're stepped.
  claim before Window.advance(_, _, _, _, _) {
    every border: Border {
      if pass.tiling.saves(border) and reads(pass.tile, border) {
        tile_scratch.load(block: :border(border)) returned _
      }
    }
  }

  claim before Window.advance(_, _, _, _, _) {
    every border: Border {
      if pass.tiling.saves(border) and border.owner == pass.tile {
        tile_scratch.save(block: :border(border)) returned _
      }
    }
  }

  tiling = pass.tiling
  area = tiling.area(pass.tile)

  // The rows above the tile have all been overwritten, and so have the cells to its left. The saved
  // borders supply both, so they're loaded last.
  unvisited_rows = Rect { ..window.area, top: area.top }
  _ = cell_file.read(cells, grid_region(pass), unvisited_rows, edit window)
  for border in tiling.borders_read_by(pass.tile) {
    tile_scratch.load(scratch_file, pass, :border(border), edit window)
  }

  for border in tiling.borders_saved_by(pass.tile) {
    tile_scratch.save(scratch_file, pass, :border(border), window)
  }

  taps = recorder.taps_in(area, tiling.steps)
  window.advance(area, tiling.steps, taps, (probe, steps_done, values) => {
    recorder.add(probe, steps_done, values)
  })

  tile_scratch.save(scratch_file, pass, :new_values(pass.tile), window)
}

fn overwrite_tile(cells: io.File, pass: TilePass, window: Window) {
  _ = cell_file.write(cells, grid_region(pass), pass.tiling.area(pass.tile), window)
}
