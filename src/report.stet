// The lines that the commands print.
import ./geometry { Dimensions }
import ./journal { BandPass, Journal, TilePass }
import ./method { Pass }

fn size_text(size: Dimensions) -> Text { "{size.width} x {size.height}" }

pub fn status(journal: Journal) -> Text {
  grid = "{size_text(journal.grid())} cells"
  match journal {
    :even(_, step) => "{grid} at step {step}"
    :in_tiles(pass) => {
      done = "{pass.tiling.turn(pass.tile)} of {pass.tiling.tile_count()} tiles done"
      overwrite = if pass.phase is :overwriting { ", and the next being overwritten" } else { "" }
      "{grid} between steps {pass.from_step()} and {pass.to_step}, with {done}{overwrite}"
    }
    :in_bands(pass) => {
      done = "{pass.done_rows} of {pass.bands.grid.height} rows done"
      open_rows = pass.saved_rows() - pass.done_rows
      overwrite = if open_rows > 0 { ", and the next {open_rows} being overwritten" } else { "" }
      "{grid} between steps {pass.from_step()} and {pass.to_step}, with {done}{overwrite}"
    }
  }
}

fn parts(pass: Pass) -> Text {
  match pass {
    :in_tiles(TilePass { tiling, .. }) => {
      "{tiling.tile_count().with_noun("tile", "tiles")} of {size_text(tiling.tile)}"
    }
    :in_bands(BandPass { bands, .. }) => {
      band = Dimensions { ..bands.grid, height: min(bands.band_rows(), bands.grid.height) }
      "{bands.grid.height.ceil_div(band.height).with_noun("band", "bands")} of {size_text(band)}"
    }
  }
}

pub fn pass_summary(pass: Pass) -> Text {
  memory = "{pass.needs().memory.with_commas()} bytes of memory"
  scratch = "{pass.needs().scratch.with_commas()} of scratch"
  "steps {pass.from_step()} to {pass.to_step()}: {parts(pass)}, {memory}, {scratch}"
}
