// The journal says which step every cell of the grid is at. It's replaced whole at each change.
import bytes { Bytes }
import crc
import ./banding { Banding }
import ./geometry { Coordinate, Dimensions }
import ./tiling { Tile, Tiling, first_tile, max_step }

pub type Step = Int where 0 <= it <= max_step

pub type Journal = even(grid: Dimensions, step: Step) | in_tiles(TilePass) | in_bands(BandPass)

// The cases are stored under the names that they first had.
pub Journal is Bytes {
  is_saved = true
  in_tiles as "uneven"
  in_bands as "banded"
}

// A pass in tiles that's under way. The tiles before `tile` are durably at `to_step`, and those
// after it are still at `from_step()`.
pub data TilePass { tiling: Tiling, to_step: Step, tile: Tile, phase: Phase }
  where tiling.steps <= to_step and tiling.has(tile)

pub type Phase =
  | untouched    // The tile has its old values.
  | overwriting  // It may have any mix of old and new, and the scratch file has all the new ones.

pub fn TilePass.from_step(self) -> Step { @to_step - @tiling.steps }

pub fn TilePass.new(tiling: Tiling, from_step: Step) -> TilePass {
  TilePass { tiling, to_step: from_step + tiling.steps, tile: first_tile, phase: :untouched }
}

// What to record once the tile's new values are durable in the grid.
pub fn TilePass.after_overwrite(self) -> Journal {
  // No tile is skipped or stepped twice, and the grid is only even once the last one is done.
  claim match result {
    :in_tiles(next) => next == TilePass { ..self, tile: next.tile, phase: :untouched }
      and @tiling.turn(next.tile) == @tiling.turn(@tile) + 1
    :even(grid, step) =>
      grid == @tiling.grid and step == @to_step and @tiling.turn(@tile) + 1 == @tiling.tile_count()
    :in_bands(_) => false
  }

  tile = @tiling.tile_after(@tile) else return :even(@tiling.grid, @to_step)
  :in_tiles(TilePass { ..self, tile, phase: :untouched })
}

// A pass in bands that's under way. The rows above `done_rows` are durably at `to_step`. The rest
// of the first `saved_pieces` may be any mix of old and new, and the rows below those are
// untouched.
//
// The ring has the old values of every saved piece that's still needed, from `ring_start` on.
pub data BandPass {
  bands: Banding,
  to_step: Step,
  done_rows: Coordinate,
  saved_pieces: Coordinate,
  ring_start: Size,
} where bands.steps <= to_step and done_rows <= saved_pieces * bands.piece_rows

pub fn BandPass.new(bands: Banding, from_step: Step) -> BandPass {
  BandPass { bands, to_step: from_step + bands.steps, done_rows: 0, saved_pieces: 0, ring_start: 0 }
}

pub fn BandPass.from_step(self) -> Step { @to_step - @bands.steps }
pub fn BandPass.is_finished(self) -> Bool { @done_rows == @bands.grid.height }
pub fn BandPass.saved_rows(self) -> Size { @bands.piece_top(@saved_pieces) }
pub fn BandPass.first_needed(self) -> Size { @bands.first_needed(@done_rows) }

pub fn Journal.grid(self) -> Dimensions {
  match self {
    :even(grid, _) => grid
    :in_tiles(pass) => pass.tiling.grid
    :in_bands(pass) => pass.bands.grid
  }
}

// The step where the last finished pass ended.
pub fn Journal.finished_step(self) -> Step {
  match self {
    :even(_, step) => step
    :in_tiles(pass) => pass.from_step()
    :in_bands(pass) => pass.from_step()
  }
}

// The probe log has one of two numbers, so that a new one can be made while the journal relies on
// the old.
pub type LogNumber = Int where 1 <= it <= 2

// The part of the probe log that counts, which is durable. Whatever follows it is left over from a
// command that was stopped.
pub data LogMark {
  file: LogNumber?,  // none once a pass has gone on without the log, since it was damaged
  size: Size,
  checksum: u32,  // of all those bytes
  list_at: Size,  // where the current list of probes is
}

pub LogMark is Bytes { is_saved = true }

pub const lost_log = LogMark { file: none, size: 0, checksum: 0, list_at: 0 }

// One save changes both, so the readings always agree with the cells. A grid that has no probe log
// has no mark, and its file is just as builds from before probes wrote it.
pub data Contents { entry: Journal, mark: LogMark? }

pub fn encode(entry: Journal, mark: LogMark?) -> List<u8> {
  var encoded = bytes.encode(entry)
  if mark is some(kept) { bytes.encode_to(kept, edit encoded) }
  encoded.put_le32(crc.crc32c(0, encoded))
  encoded
}

// Returns none if the bytes are damaged.
pub fn decode(encoded: [u8]) -> Contents? {
  checksum = try encoded.le32(encoded.size - 4)
  body = encoded[..encoded.size - 4]
  if crc.crc32c(0, body) != checksum { return none }

  var at = 0
  entry = try bytes.try_decode_at<Journal>(body, edit at)
  if at == body.size { return Contents { entry, mark: none } }
  Contents { entry, mark: try bytes.try_decode<LogMark>(body[at..]) }
}
