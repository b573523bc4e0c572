// What the threads of a pass in bands have written, and what the journal allows them to write next.
//
// Saving and overwriting run ahead of the journal, and one entry covers all that came before it.
import ./journal { BandPass }

// `positions` has the ring position of each piece from `journaled.first_needed()` on, and then
// the position for the next one. The rows above `written_rows` have been overwritten.
pub type Ledger {
  pub readonly journaled: BandPass,
  synced: BandPass,
  positions: Deque<Size>,
  pub readonly written_rows: Size,
}
  // No record that's kept is on top of another.
  claim fit_the_ring(@positions.items(), @journaled.bands.ring_bytes)
  // Both entries are true of what has been saved and overwritten.
  claim describes(@journaled, @journaled, @positions.items(), @written_rows)
  claim describes(@synced, @journaled, @positions.items(), @written_rows)
  claim every method { @keeps_promises_of(old self) }

spec fn fit_the_ring(positions: [Size], ring_bytes: Size) -> Bool {
  positions.size > 0
    and positions[positions.size - 1] - positions[0] <= ring_bytes
    and every j in 0..positions.size {
      every i in 0..j { positions[i] <= positions[j] }
    }
}

// Whether it's the same pass, and has got at least as far.
pub fn follows(later: BandPass, earlier: BandPass) -> Bool {
  later.bands == earlier.bands
    and later.to_step == earlier.to_step
    and later.done_rows >= earlier.done_rows
    and later.saved_pieces >= earlier.saved_pieces
}

spec fn describes(
  entry: BandPass,
  journaled: BandPass,
  positions: [Size],
  written_rows: Int,
) -> Bool {
  first = journaled.first_needed()
  follows(entry, journaled)
    and entry.done_rows <= written_rows <= entry.saved_rows()
    and entry.saved_pieces < first + positions.size
    and positions.get(entry.first_needed() - first) == entry.ring_start
}

// Whether an entry is true of what's been written: its done rows are all overwritten, no row below
// its saved pieces is, and the ring has those that it needs from `ring_start` on.
pub fn Ledger.confirms(self, entry: BandPass) -> Bool {
  claim result == describes(entry, @journaled, @positions.items(), @written_rows)

  follows(entry, @journaled)
    and entry.done_rows <= @written_rows <= entry.saved_rows()
    and entry.saved_pieces <= @saved_pieces()
    and @positions.get(entry.first_needed() - @journaled.first_needed()) == entry.ring_start
}

spec fn Ledger.place_of(self, piece: Int) -> Size? {
  @positions.items().get(piece - @journaled.first_needed())
}

spec fn Ledger.keeps_promises_of(self, earlier: Ledger) -> Bool {
  bands = @journaled.bands
  follows(@journaled, earlier.journaled)
    // A saved row stays where it is until the journal has every row that reads it as done.
    and (every row in 0..bands.grid.height {
      if earlier.place_of(row / bands.piece_rows) is some(position) {
        @place_of(row / bands.piece_rows) == position or row + bands.steps < @journaled.done_rows
      }
    })
    // An entry that's on its way to the journal stays true, unless a later one gets there.
    and every entry: BandPass {
      if describes(entry, earlier.journaled, earlier.positions.items(), earlier.written_rows)
          and follows(entry, @journaled) {
        describes(entry, @journaled, @positions.items(), @written_rows)
      }
    }
}

// Takes the positions of the saved pieces that the entry needs, and then the one after them.
pub fn Ledger.new(journaled: BandPass, positions: [Size]) -> Ledger {
  require positions.first() == journaled.ring_start, positions.is_sorted()
  require positions[positions.size - 1] - journaled.ring_start <= journaled.bands.ring_bytes
  require journaled.first_needed() + positions.size == journaled.saved_pieces + 1
  require journaled.done_rows <= journaled.saved_rows()
  claim result.journaled == journaled and result.written_rows == journaled.done_rows

  Ledger {
    journaled,
    synced: journaled,
    positions: Deque.of(copy positions),
    written_rows: journaled.done_rows,
  }
}

fn Ledger.saved_pieces(self) -> Size { @journaled.first_needed() + @positions.size - 1 }

fn Ledger.next_position(self) -> Size { @positions[@positions.size - 1] }

fn Ledger.has_room(self, record_bytes: Size) -> Bool {
  @next_position() + record_bytes - @journaled.ring_start <= @journaled.bands.ring_bytes
}

// Returns where the next piece goes, or none if that would drop one that the journal still relies
// on.
pub fn Ledger.position_for(self, record_bytes: Size) -> Size? {
  // The record shares no byte of the file with one that's kept.
  claim if result is some(position) {
    every kept in @journaled.ring_start..@next_position() {
      every new in position..position + record_bytes {
        kept % @journaled.bands.ring_bytes != new % @journaled.bands.ring_bytes
      }
    }
  }

  if @has_room(record_bytes) { @next_position() } else { none }
}

pub fn Ledger.note_saved(edit self, piece: Size, position: Size, record_bytes: Size) {
  require piece == @saved_pieces(), position == @next_position(), @has_room(record_bytes)
  claim @place_of(piece) == position and @place_of(piece + 1) == position + record_bytes

  @positions.push_back(position + record_bytes)
}

// Returns none if the piece hasn't been saved yet.
pub fn Ledger.position_of(self, piece: Size) -> Size? {
  claim if result is some(position) {
    @place_of(piece) == position
  } else {
    @written_rows <= piece * @journaled.bands.piece_rows
  }

  if piece < @saved_pieces() { @positions[piece - @journaled.first_needed()] } else { none }
}

// Whether the journal has the overwrite of these rows, which have to be the next ones.
pub fn Ledger.may_overwrite(self, top: Size, bottom: Size) -> Bool {
  require top == @written_rows, top <= bottom
  claim result == (@journaled.done_rows <= top and bottom <= @journaled.saved_rows())

  bottom <= @journaled.saved_rows()
}

pub fn Ledger.note_written(edit self, top: Size, bottom: Size) {
  require top == @written_rows, top <= bottom <= @journaled.saved_rows()

  @written_rows = bottom
}

// Each entry costs several syncs, so it waits for this much, unless the overwrites would stall.
const bytes_per_entry = 2 << 20

// Returns the entry that will be true once both files are synced, or none if it isn't due yet.
pub fn Ledger.next_entry(self) -> BandPass? {
  claim if result is some(entry) { @confirms(entry) }

  bands = @journaled.bands
  entry = BandPass {
    ..@journaled,
    done_rows: @written_rows,
    saved_pieces: @saved_pieces(),
    ring_start: @positions[bands.first_needed(@written_rows) - @journaled.first_needed()],
  }

  is_large = (entry.done_rows - @synced.done_rows) * bands.row_bytes() >= bytes_per_entry
  is_urgent = @synced.saved_rows() - @written_rows < bands.band_rows()
  if entry != @synced and (is_large or is_urgent) { entry } else { none }
}

pub fn Ledger.note_synced(edit self, entry: BandPass) {
  require @confirms(entry)

  @synced = entry
}

// Returns the latest entry that's true, unless it's in the journal already.
pub fn Ledger.synced_entry(self) -> BandPass? {
  claim if result is some(entry) { entry == @synced and @confirms(entry) }

  if @synced == @journaled { none } else { @synced }
}

// Drops the pieces whose readers are all durably done.
pub fn Ledger.note_journaled(edit self, entry: BandPass) {
  require @confirms(entry), follows(@synced, entry)
  claim @journaled == entry

  for _ in @journaled.first_needed()..entry.first_needed() { _ = @positions.pop_front() }
  @journaled = entry
}
