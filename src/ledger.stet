// What the threads of a pass in bands have written, and what the journal allows them to write next.
//
// Saving and overwriting run ahead of the journal, and one entry covers all that came before it.
import ./journal { BandPass }

// `positions` has the ring position of each piece from `journaled.first_needed()` on, and then
// the position for the next one.
pub type Ledger {
  journaled: BandPass,
  synced: BandPass,
  positions: Deque<Size>,
  written_rows: Size,
}

pub fn Ledger.new(journaled: BandPass) -> Ledger {
  var positions = Deque<Size>()
  positions.push_back(journaled.ring_start)
  Ledger { journaled, synced: journaled, positions, written_rows: journaled.done_rows }
}

fn Ledger.saved_pieces(self) -> Size { @journaled.first_needed() + @positions.size - 1 }

pub fn Ledger.next_position(self) -> Size { @positions[@positions.size - 1] }

// Whether a record can be saved without dropping one that the journal still relies on.
pub fn Ledger.has_room(self, record_bytes: Size) -> Bool {
  @next_position() + record_bytes - @journaled.ring_start <= @journaled.bands.ring_bytes
}

pub fn Ledger.note_saved(edit self, record_bytes: Size) {
  @positions.push_back(@next_position() + record_bytes)
}

// Returns none if the piece hasn't been saved yet.
pub fn Ledger.position_of(self, piece: Size) -> Size? {
  if piece < @saved_pieces() { @positions[piece - @journaled.first_needed()] } else { none }
}

// Whether the journal has the overwrite of the rows above this one.
pub fn Ledger.may_overwrite(self, bottom: Size) -> Bool { bottom <= @journaled.saved_rows() }

pub fn Ledger.note_written(edit self, bottom: Size) { @written_rows = bottom }

// Each entry costs several syncs, so it waits for this much, unless the overwrites would stall.
const bytes_per_entry = 2 << 20

// Returns the entry that will be true once both files are synced, or none if it isn't due yet.
pub fn Ledger.next_entry(self) -> BandPass? {
  bands = @journaled.bands
  entry = BandPass {
    ..@journaled,
    done_rows: @written_rows,
    saved_pieces: @saved_pieces(),
    ring_start: @positions[bands.first_needed(@written_rows) - @journaled.first_needed()],
  }

  is_large = (entry.done_rows - @synced.done_rows) * bands.row_bytes() >= bytes_per_entry
  is_urgent = @synced.saved_rows() - @written_rows < bands.band_rows()
  if entry != @synced and (is_large or is_urgent) { entry } else { none }
}

pub fn Ledger.note_synced(edit self, entry: BandPass) { @synced = entry }

// Returns the latest entry that's true, unless it's in the journal already.
pub fn Ledger.synced_entry(self) -> BandPass? {
  if @synced == @journaled { none } else { @synced }
}

// Drops the pieces whose readers are all durably done.
pub fn Ledger.note_journaled(edit self, entry: BandPass) {
  for _ in @journaled.first_needed()..entry.first_needed() { _ = @positions.pop_front() }
  @journaled = entry
}
