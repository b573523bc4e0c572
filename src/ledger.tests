import ./banding { Banding }
import ./geometry { Dimensions }
import ./packing

type Few = Int where 1 <= it <= 5
type Height = Int where 1 <= it <= 30
type Action = save(packing.Fields) | write | begin_sync | end_sync | begin_entry | end_entry

// A model of a pass. `ring` says which piece each 64 bytes of the file belong to.
type Model {
  ledger: Ledger,
  durable: BandPass,
  ring: List<Int>,
  syncing: BandPass? = none,
  saving: BandPass? = none,
  record_sizes: List<Size> = [],
  written_rows: Size = 0,
}

fn Model.act(edit self, action: Action) {
  bands = @durable.bands
  match action {
    :save(fields) => {
      piece = @record_sizes.size
      if piece == bands.piece_count() { return }
      size = bands.record_bytes(packing.Packing { fields, base: 0 }, bands.rows_in(piece))
      position = @ledger.position_for(size) else return
      for at in 0..size by 64 { @ring[(position + at) / 64 % @ring.size] = piece }

      @ledger.note_saved(piece, position, size)
      @record_sizes.push(size)
    }
    :write => if @ledger.may_overwrite(@written_rows, @written_rows + 1) {
      @ledger.note_written(@written_rows, @written_rows + 1)
      @written_rows += 1
    }
    :begin_sync => if @syncing is none { @syncing = @ledger.next_entry() }
    :end_sync => if @syncing.take() is some(entry) { @ledger.note_synced(entry) }
    :begin_entry => if @saving is none { @saving = @ledger.synced_entry() }
    :end_entry => if @saving.take() is some(entry) {
      @ledger.note_journaled(entry)
      @durable = entry
    }
  }
}

// After a crash, the rows from `done_rows` on are stepped again from the old rows within reach.
fn Model.expect_recoverable(self) {
  bands = @durable.bands
  expect @durable.done_rows <= @written_rows <= @durable.saved_pieces * bands.piece_rows
  var position = @durable.ring_start
  for piece in max(@durable.done_rows - bands.steps, 0) / bands.piece_rows..@durable.saved_pieces {
    expect @ledger.position_of(piece) == position
    for at in 0..@record_sizes[piece] by 64 {
      expect @ring[(position + at) / 64 % @ring.size] == piece
    }

    position += @record_sizes[piece]
  }
}

test "in any order of events, the smallest ring keeps what's needed and lets the pass end" (
  height: Height,
  steps: Few,
  piece_rows: Few,
  actions: List<Action>,
) {
  grid = Dimensions { width: 40, height }
  bare = Banding { grid, steps, piece_rows, band_pieces: 2, workers: 1, ring_bytes: 0 }
  start = BandPass(Banding { ..bare, ring_bytes: bare.least_ring_bytes() }, 0)
  ring = List.filled(start.bands.ring_bytes / 64, -1)
  var model = Model { ledger: Ledger(start, [0]), durable: start, ring }
  for _ in 0..2 * height + 2 {
    for action in actions + [:save(2), :begin_sync, :end_sync, :begin_entry, :end_entry, :write] {
      model.act(action)
      model.expect_recoverable()
    }
  }

  expect model.durable.done_rows == height
}
