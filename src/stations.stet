// What the threads of a pass in bands hand to each other, and to the next pass.
//
// Every band goes through the same stations in order: loading, each stage, and overwriting. The
// buffers are kept from pass to pass, since freed ones would pile up in the threads' heaps, beyond
// the memory limit.
import ./banding { Banding }
import ./packing { Packing }
import ./ring { Piece }
import ./stage { Stage, Trace }
import ./strips { Strips }

pub type Stations {
  bands: Banding? = none,
  turns: List<Size> = [],
  stages: List<Stage?> = [],
  packing: Packing? = none,
  spare_bands: List<Strips> = [],
  spare_pieces: List<Piece> = [],
  spare_traces: List<List<Trace>> = [],
}

pub fn Stations.new() -> Stations { Stations {} }

// Keeps the last pass's buffers if it had the same bands.
pub fn Stations.begin_pass(edit self, bands: Banding) {
  count = bands.stage_count()
  if @bands != bands {
    self = Stations { bands, stages: List.filled_by(count, _ => none) }
  }

  (@turns, @packing) = (List.filled(count + 2, 0), none)
}

pub fn Stations.hand_over(edit self) -> Stations { replace(edit self, Stations()) }

pub fn Stations.is_turn(self, station: Size, turn: Size) -> Bool { @turns[station] == turn }
pub fn Stations.end_turn(edit self, station: Size) { @turns[station] += 1 }

pub fn Stations.swap_stage(edit self, index: Size, take given: Stage?) -> Stage? {
  replace(edit @stages[index], given)
}

pub fn Stations.swap_packing(edit self, given: Packing?) -> Packing? {
  replace(edit @packing, given)
}

pub fn Stations.take_band(edit self) -> Strips? { @spare_bands.pop() }
pub fn Stations.keep_band(edit self, take band: Strips) { @spare_bands.push(band) }
pub fn Stations.take_piece(edit self) -> Piece { @spare_pieces.pop() else Piece() }
pub fn Stations.keep_piece(edit self, take piece: Piece) { @spare_pieces.push(piece) }
pub fn Stations.take_traces(edit self) -> List<Trace> { @spare_traces.pop() else [] }
pub fn Stations.keep_traces(edit self, take traces: List<Trace>) { @spare_traces.push(traces) }
