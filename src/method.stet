// The two ways to take a pass. Bands are much faster, and tiles work with any grid and limits.
import ./banding
import ./geometry { Dimensions, Side }
import ./journal { BandPass, Step, TilePass }
import ./planner { Limits, journal_allowance }
import ./tile_scratch
import ./tiling { Steps, Tiling }

pub type Pass = in_tiles(TilePass) | in_bands(BandPass)

// Takes the tiling's steps in bands, if they fit the limits too.
pub fn choose(tiling: Tiling, from_step: Step, limits: Limits, core_count: Side) -> Pass {
  require limits.allow(tiling)
  claim result.from_step() == from_step and result.steps() == tiling.steps
  claim result.grid() == tiling.grid and result.fits(limits)

  ring_space = limits.scratch - journal_allowance
  match banding.plan(tiling.grid, tiling.steps, limits.memory, ring_space, core_count) {
    some(bands) => :in_bands(BandPass(bands, from_step))
    none => :in_tiles(TilePass(tiling, from_step))
  }
}

pub fn Pass.grid(self) -> Dimensions {
  match self {
    :in_tiles(pass) => pass.tiling.grid
    :in_bands(pass) => pass.bands.grid
  }
}

pub fn Pass.steps(self) -> Steps {
  match self {
    :in_tiles(pass) => pass.tiling.steps
    :in_bands(pass) => pass.bands.steps
  }
}

pub fn Pass.to_step(self) -> Step {
  match self {
    :in_tiles(pass) => pass.to_step
    :in_bands(pass) => pass.to_step
  }
}

pub fn Pass.from_step(self) -> Step { @to_step() - @steps() }

pub fn Pass.scratch_file_bytes(self) -> Int {
  match self {
    :in_tiles(pass) => tile_scratch.file_bytes(pass.tiling)
    :in_bands(pass) => pass.bands.ring_bytes
  }
}

// The smallest limits that the pass can run under.
pub fn Pass.needs(self) -> Limits {
  memory = match self {
    :in_tiles(pass) => planner.memory_needed(pass.tiling)
    :in_bands(pass) => pass.bands.memory_needed()
  }

  Limits { memory, scratch: @scratch_file_bytes() + journal_allowance }
}

pub fn Pass.has_buffers_of(self, other: Pass) -> Bool {
  match (self, other) {
    (:in_tiles(pass), :in_tiles(next)) => pass.tiling == next.tiling
    (:in_bands(pass), :in_bands(next)) => pass.bands == next.bands
    else => false
  }
}

pub fn Pass.fits(self, limits: Limits) -> Bool {
  @needs().memory <= limits.memory and @needs().scratch <= limits.scratch
}
