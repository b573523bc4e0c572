// Takes a pass through the grid in bands, with four kinds of thread that all work at once:
//
// - The saver copies old rows into the ring, as far ahead as there's room.
// - The syncer makes the saving and overwriting durable, as far as they've got.
// - The journalist journals how far that is.
// - The workers take bands in turn. Each loads its band, follows the worker before it through the
//   stages, and overwrites the band's rows once the journal has them as saved.
import cores
import io
import tasks
import ./band_pipeline { Pipeline }
import ./band_taps { Stretch, Tracer }
import ./banding { Banding }
import ./geometry { cell_bytes }
import ./grid_folder { GridFolder }
import ./journal { BandPass, Journal }
import ./journal_file
import ./ledger { Ledger }
import ./packing { Packing }
import ./probe_log { Damaged, Log }
import ./recorder { Recorder }
import ./ring { Piece, Ring }
import ./stage { Edges, Stage }
import ./strips { Strips }
import ./tap { Tap }

locked port SharedLedger = Ledger {
  position_for,
  note_saved,
  position_of,
  may_overwrite,
  note_written,
  next_entry,
  note_synced,
  synced_entry,
  note_journaled,
}

locked port SharedRecorder = Recorder { add, flush, note_synced, synced_mark, give_up, hand_over }

// They wake the syncer, the journalist, and the threads that wait for the journal.
const progressed = tasks.Notify.new()
const synced = tasks.Notify.new()
const journaled = tasks.Notify.new()

// Returns the last journal entry, which is an even one.
pub fn finish(
  folder: GridFolder,
  cells: io.File,
  start: BandPass,
  edit recorder: Recorder,
  edit pipeline: Pipeline,
) -> Journal {
  claim if succeeds { result == :even(start.bands.grid, start.to_step) }
  claim if succeeds { journal_file.has_journaled(folder, result) }

  // The grid is only journaled as even once every thread has ended without a failure.
  claim before journal_file.save(_, _, _) { run_threads returned _ }

  run_threads(folder, cells, start, edit recorder, edit pipeline)
  last_entry = Journal.even(start.bands.grid, start.to_step)
  journal_file.save(folder, last_entry, recorder.synced)
  last_entry
}

fn run_threads(
  folder: GridFolder,
  cells: io.File,
  start: BandPass,
  edit recorder: Recorder,
  edit pipeline: Pipeline,
) {
  // The ledger only hears from the functions whose claims say that they tell it the truth.
  claim never uses Ledger.note_saved except [save_piece]
  claim never uses Ledger.note_written except [overwrite_rows]
  claim never uses Ledger.note_synced except [keep_syncing]
  claim never uses Recorder.note_synced except [sync_readings]
  claim never uses Ledger.note_journaled except [keep_journal]
  claim never uses journal_file.save_progress except [keep_journal]

  // The files that are synced are the grid's and its scratch file.
  claim before keep_syncing(first, second, _) {
    first.name == cells.name and second.name == folder.name_of(:scratch)
  }

  bands = start.bands
  old_rows = Ring.open(folder, bands, start.to_step)
  log = recorder.open_to_sync(folder)

  // The readings of the rows that are done are in the log already.
  taps = recorder.taps_in(bands.grid.area(), bands.steps).filter(tap => tap.y >= start.done_rows)
  pipeline.begin_pass(bands)
  with SharedLedger = recover(old_rows, start),
      SharedPipeline = pipeline.hand_over(),
      SharedRecorder = recorder.hand_over() {
    cores.each(3 + bands.workers, thread => match thread {
      0 => keep_journal(folder)
      1 => keep_syncing(cells, old_rows.file, log)
      2 => save_pieces(cells, old_rows, start)
      else => work(cells, old_rows, start, taps, thread - 3)
    })

    (pipeline, recorder) = (SharedPipeline.hand_over(), SharedRecorder.hand_over())
  }
}

// Finds and checks the pieces that an earlier run saved.
fn recover(old_rows: Ring, start: BandPass) -> Ledger {
  var position = start.ring_start, positions: List<Size> = [position], piece = Piece()
  for index in start.first_needed()..start.saved_pieces {
    old_rows.load(position, index, edit piece)
    position += piece.record_bytes()
    positions.push(position)
  }

  Ledger(start, positions)
}

// A thread's waits are canceled when another thread fails, and that failure is the one reported.
fn wait(change: tasks.Notify, is_ready: nonblocking fn() -> Bool) {
  if not change.wait_until(forever, is_ready) { fail NoAnswer {} }
}

fn wait_for<T: Owned>(change: tasks.Notify, pick: nonblocking fn() -> T?) -> T {
  :ok(item) = change.wait_for_item(pick) else fail NoAnswer {}
  item
}

fn wake_syncer() {
  if SharedLedger.next_entry() is not none { progressed.wake_all() }
}

// Returns once every row's new values are durable.
fn keep_syncing(cells: io.File, scratch_file: io.File, log: Log?) {
  // An entry is only passed on once both files have been synced since it was drawn up.
  claim before SharedLedger.note_synced(entry) {
    last wait_for<BandPass>(_, _) returned drawn_up
      and drawn_up == entry
      and after wait_for(_, _) returned _ { sync_both returned _ }
  }

  claim before sync_both(first, second) {
    first.name == cells.name and second.name == scratch_file.name
  }

  // So have the readings that were taken by then.
  claim before SharedLedger.note_synced(_) {
    log is none or after wait_for(_, _) returned _ { sync_readings returned _ }
  }

  // It's the ledger's own entry, and the last one has every row as done.
  claim before SharedLedger.note_synced(entry) {
    last SharedLedger.next_entry returned some(drawn_up) and drawn_up == entry
  }

  claim if succeeds {
    last SharedLedger.note_synced(entry) returned _ and entry.done_rows == entry.bands.grid.height
  }

  loop {
    entry = wait_for(progressed, () => SharedLedger.next_entry())
    sync_both(cells, scratch_file)
    if log is some(opened) { sync_readings(opened) }
    SharedLedger.note_synced(entry)
    synced.wake_all()
    if entry.is_finished() { return }
  }
}

// A row's readings are all taken before it's overwritten, so this covers an earlier entry's.
fn sync_readings(log: Log) {
  claim before SharedRecorder.note_synced(mark) {
    (last SharedRecorder.flush returned flushed and flushed == mark)
      and after SharedRecorder.flush returned _ { Log.sync returned _ }
  }

  mark = SharedRecorder.flush()
  if mark != SharedRecorder.synced_mark() {
    log.sync() catch Damaged(_) { return SharedRecorder.give_up() }
    SharedRecorder.note_synced(mark)
  }
}

fn sync_both(cells: io.File, scratch_file: io.File) {
  claim if succeeds {
    any io.File.sync(file) returned _ { file.name == cells.name }
      and any io.File.sync(file) returned _ { file.name == scratch_file.name }
  }

  _ = tasks.all(() => cells.sync(), () => scratch_file.sync())
}

// This has its own thread so that the disk isn't idle between syncs. It leaves out the last entry.
fn keep_journal(folder: GridFolder) {
  // No overwrite is allowed, and no saved piece is dropped, until the entry for it is durable.
  claim before SharedLedger.note_journaled(entry) {
    last journal_file.save_progress(_, saved, _) returned _ and saved == entry
  }

  claim before journal_file.save_progress(_, _, mark) {
    last SharedRecorder.synced_mark returned synced_mark and synced_mark == mark
  }

  // Only an entry that the ledger has as synced is journaled.
  claim before journal_file.save_progress(_, entry, _) {
    last SharedLedger.synced_entry returned some(confirmed) and confirmed == entry
  }

  loop {
    entry = wait_for(synced, () => SharedLedger.synced_entry())
    if entry.is_finished() { return }

    journal_file.save_progress(folder, entry, SharedRecorder.synced_mark())
    SharedLedger.note_journaled(entry)
    journaled.wake_all()
  }
}

fn save_pieces(cells: io.File, old_rows: Ring, start: BandPass) {
  var piece = SharedPipeline.take_piece(), previous: Packing? = none
  for index in start.saved_pieces..start.bands.piece_count() {
    piece.read(cells, start.bands, index, previous)
    previous = piece.packing
    save_piece(old_rows, index, piece)
  }

  SharedPipeline.keep_piece(piece)
}

fn save_piece(old_rows: Ring, index: Size, piece: Piece) {
  // It's written only where the ledger has room for it.
  claim never uses io.File.write_at except [Ring.save]
  claim before Ring.save(_, position, _, record) {
    last SharedLedger.position_for(size) returned some(given)
      and (given, size) == (position, record.record_bytes())
  }

  // The ledger is told just what was written, and only afterward.
  claim before SharedLedger.note_saved(noted, position, size) {
    last Ring.save(_, saved_at, saved, record) returned _
      and (noted, position, size) == (saved, saved_at, record.record_bytes())
  }

  position = wait_for(journaled, () => SharedLedger.position_for(piece.record_bytes()))
  old_rows.save(position, index, piece)
  SharedLedger.note_saved(index, position, piece.record_bytes())
  wake_syncer()
}

locked port SharedPipeline = Pipeline {
  is_turn,
  end_turn,
  swap_stage,
  swap_packing,
  take_band,
  keep_band,
  take_piece,
  keep_piece,
  take_tracer,
  keep_tracer,
  hand_over,
}

const turn_ended = tasks.Notify.new()

// Runs `f` once every earlier band has left that section of the pipeline.
fn in_turn<E>(section: Size, turn: Size, f: fn() fails E) {
  wait(turn_ended.derive(section), () => SharedPipeline.is_turn(section, turn))
  f()
  SharedPipeline.end_turn(section)
  turn_ended.derive(section).wake_all()
}

fn work(cells: io.File, old_rows: Ring, start: BandPass, taps: [Tap], worker: Size) {
  bands = start.bands

  // After a restart, the first rows come out wrong, but they're all done already.
  edges = Edges { top: bands.piece_top(start.first_needed()), bottom: bands.grid.height }
  turn_count = (edges.bottom + bands.steps - edges.top).ceil_div(bands.band_rows())
  var band = SharedPipeline.take_band() else Strips(bands.band_shape(), packing.narrowest)
  var piece = SharedPipeline.take_piece(), tracer = SharedPipeline.take_tracer()
  tracer.make_room(taps.size)
  for turn in worker..turn_count by bands.workers {
    top = edges.top + turn * bands.band_rows()
    in_turn(0, turn, () => load_band(cells, old_rows, bands, top, edit piece, edit band))
    for index in 0..bands.stage_count() {
      in_turn(
        index + 1,
        turn,
        () => step_band(bands, index, top, edges, taps, edit tracer, edit band),
      )
    }

    in_turn(bands.stage_count() + 1, turn, () => {
      overwrite_band(cells, start, top - bands.steps, band, edit piece)
    })
  }

  SharedPipeline.keep_band(band)
  SharedPipeline.keep_piece(piece)
  SharedPipeline.keep_tracer(tracer)
}

// A band is packed at least as widely as the one before it, since the stages mix their rows.
fn load_band(
  cells: io.File,
  old_rows: Ring,
  bands: Banding,
  top: Size,
  edit piece: Piece,
  edit band: Strips,
) {
  var packed = SharedPipeline.swap_packing(none)
  if packed is some(previous) { band.reuse(previous) }

  first = top / bands.piece_rows
  for index in first..min(first + bands.band_pieces, bands.piece_count()) {
    // A piece can't be overwritten until it's saved and this band has been stepped.
    match SharedLedger.position_of(index) {
      some(position) => old_rows.load(position, index, edit piece)
      none => piece.read(cells, bands, index, packed)
    }

    if packed is none { band.reuse(piece.packing) }
    band.widen(band.packing.widened(piece.packing.range()))
    packed = band.packing
    piece.copy_to(bands, index, edit band, bands.piece_top(index) - top)
  }

  _ = SharedPipeline.swap_packing(packed)
}

fn step_band(
  bands: Banding,
  index: Size,
  top: Size,
  edges: Edges,
  taps: [Tap],
  edit tracer: Tracer,
  edit band: Strips,
) {
  steps_done = index * bands.stage_steps()
  var held = SharedPipeline.swap_stage(index, none) else {
    Stage(band, min(bands.stage_steps(), bands.steps - steps_done))
  }

  if top == edges.top { held.reuse(band.packing) }

  // At each step, the band moves up a row and its lines lose a cell of their mirror images.
  stretch = Stretch {
    steps_done,
    steps: held.steps(),
    top: top - steps_done,
    height: bands.band_rows(),
    margin: bands.steps - steps_done - held.steps(),
  }

  tracer.choose(taps, band, stretch)
  held.advance(edit band, stretch.top, edges, edit tracer.traces)
  tracer.record_traces(stretch, (probe, done, values) => SharedRecorder.add(probe, done, values))
  _ = SharedPipeline.swap_stage(index, held)
}

// `top` is the band's first row now that it has been stepped. The band may reach past the grid.
fn overwrite_band(cells: io.File, start: BandPass, top: Int, band: Strips, edit piece: Piece) {
  bands = start.bands
  end = min(top + bands.band_rows(), bands.grid.height)
  var row = max(top, start.done_rows)
  while row < end {
    bottom = min(bands.piece_top(row / bands.piece_rows + 1), end)
    piece.unpack_from(bands, band, row - top, bottom - row)
    overwrite_rows(cells, bands, row, bottom, piece.cells)
    row = bottom
  }
}

fn overwrite_rows(cells: io.File, bands: Banding, top: Size, bottom: Size, new_values: [u8]) {
  require new_values.size == (bottom - top) * bands.row_bytes()

  // Only rows whose overwrite is in the journal are written.
  claim before io.File.write_at(_, at, bytes) {
    last SharedLedger.may_overwrite(first, end) returned true
      and are_rows(bands, first, end, at, bytes.size)
  }

  // The ledger is told just what was written, and only afterward.
  claim before SharedLedger.note_written(first, end) {
    last io.File.write_at(file, at, bytes) returned _
      and file.name == cells.name
      and are_rows(bands, first, end, at, bytes.size)
  }

  wait(journaled, () => SharedLedger.may_overwrite(top, bottom))
  cells.write_at(top * bands.row_bytes(), new_values)
  SharedLedger.note_written(top, bottom)
  wake_syncer()
}

spec fn are_rows(bands: Banding, top: Int, bottom: Int, at: Int, size: Int) -> Bool {
  at == top * cell_bytes * bands.grid.width and at + size == bottom * cell_bytes * bands.grid.width
}
