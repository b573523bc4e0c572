// The lines that the commands print.
import ./geometry { Dimensions }
import ./journal { Journal, Pass }
import ./planner

fn size_text(size: Dimensions) -> Text { "{size.width} x {size.height}" }

pub fn status(journal: Journal) -> Text {
  grid = "{size_text(journal.grid())} cells"
  match journal {
    :even(_, step) => "{grid} at step {step}"
    :uneven(pass) => {
      done = "{pass.tiling.turn(pass.tile)} of {pass.tiling.tile_count()} tiles done"
      overwrite = if pass.phase is :overwriting { ", and the next being overwritten" } else { "" }
      "{grid} between steps {pass.from_step()} and {pass.to_step}, with {done}{overwrite}"
    }
    :banded(pass) => {
      done = "{pass.done_rows} of {pass.bands.grid.height} rows done"
      open_rows = pass.saved_rows() - pass.done_rows
      overwrite = if open_rows > 0 { ", and the next {open_rows} being overwritten" } else { "" }
      "{grid} between steps {pass.from_step()} and {pass.to_step}, with {done}{overwrite}"
    }
  }
}

pub fn pass_summary(pass: Pass) -> Text {
  tiling = pass.tiling
  tiles = "{tiling.tile_count().with_noun("tile", "tiles")} of {size_text(tiling.tile)}"
  memory = "{planner.memory_needed(tiling).with_commas()} bytes of memory"
  scratch = "{planner.scratch_needed(tiling).with_commas()} of scratch"
  "steps {pass.from_step()} to {pass.to_step}: {tiles}, {memory}, {scratch}"
}
