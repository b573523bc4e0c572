// The lines that the commands print.
import ./geometry { Dimensions }
import ./journal { Journal }

fn size_text(size: Dimensions) -> Text { "{size.width} x {size.height}" }

pub fn status(journal: Journal) -> Text {
  grid = "{size_text(journal.grid())} cells"
  match journal {
    :even(_, step) => "{grid} at step {step}"
    :uneven(pass) => {
      done = "{pass.tiling.turn(pass.tile)} of {pass.tiling.tile_count()} tiles done"
      overwrite = if pass.phase is :overwriting { ", and the next being overwritten" } else { "" }
      "{grid} between steps {pass.from_step()} and {pass.to_step}, with {done}{overwrite}"
    }
  }
}
