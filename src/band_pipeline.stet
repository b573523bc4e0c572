// The turns and buffers that the threads of a pass in bands hand to each other.
//
// Every band goes through the same sections of the pipeline in order: loading, each stage, and
// overwriting. The buffers are kept from pass to pass, since freed ones would pile up in the
// threads' heaps, beyond the memory limit.
import ./band_taps { Tracer }
import ./banding { Banding }
import ./packing { Packing }
import ./ring { Piece }
import ./stage { Stage }
import ./strips { Strips }

pub type Pipeline {
  bands: Banding? = none,
  turns: List<Size> = [],
  stages: List<Stage?> = [],
  packing: Packing? = none,
  spare_bands: List<Strips> = [],
  spare_pieces: List<Piece> = [],
  spare_tracers: List<Tracer> = [],
}

pub fn Pipeline.new() -> Pipeline { Pipeline {} }

// Keeps the last pass's buffers if it had the same bands.
pub fn Pipeline.begin_pass(edit self, bands: Banding) {
  count = bands.stage_count()
  if @bands != bands {
    self = Pipeline { bands, stages: List.filled_by(count, _ => none) }
  }

  (@turns, @packing) = (List.filled(count + 2, 0), none)
}

pub fn Pipeline.hand_over(edit self) -> Pipeline { replace(edit self, Pipeline()) }

pub fn Pipeline.is_turn(self, section: Size, turn: Size) -> Bool { @turns[section] == turn }
pub fn Pipeline.end_turn(edit self, section: Size) { @turns[section] += 1 }

pub fn Pipeline.swap_stage(edit self, index: Size, take given: Stage?) -> Stage? {
  replace(edit @stages[index], given)
}

pub fn Pipeline.swap_packing(edit self, given: Packing?) -> Packing? {
  replace(edit @packing, given)
}

pub fn Pipeline.take_band(edit self) -> Strips? { @spare_bands.pop() }
pub fn Pipeline.keep_band(edit self, take band: Strips) { @spare_bands.push(band) }
pub fn Pipeline.take_piece(edit self) -> Piece { @spare_pieces.pop() else Piece() }
pub fn Pipeline.keep_piece(edit self, take piece: Piece) { @spare_pieces.push(piece) }
pub fn Pipeline.take_tracer(edit self) -> Tracer { @spare_tracers.pop() else Tracer() }
pub fn Pipeline.keep_tracer(edit self, take tracer: Tracer) { @spare_tracers.push(tracer) }
