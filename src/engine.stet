// Runs passes until the grid reaches a step, starting from wherever the journal says that it is.
import io
import ./band_pass
import ./full_disk
import ./geometry { Side }
import ./grid_folder { GridFile, GridFolder }
import ./journal { Journal, Step }
import ./journal_file
import ./locks
import ./method { Pass }
import ./pass_buffers { PassBuffers }
import ./planner { Limits }
import ./recorder { Recorder }
import ./scratch
import ./tile_pass
import ./tiling { Steps, Tiling }

// The step is a total and not a count, so repeating a request never steps the grid too far.
pub data Request {
  to_step: Step,
  limits: Limits,
  max_steps_per_pass: Steps? = none,
  core_count: Side = 1,
}

pub type Refusal =
  | already_past(step: Step)
  | nothing_fits
  | unfinished_pass_needs(memory: Int, scratch: Int)

pub Refusal is Shown {
  fn text(self) -> LogLine {
    match self {
      :already_past(step) => "the grid can't go back from step {step}"
      :nothing_fits => "not even one step fits in that memory and scratch space"
      :unfinished_pass_needs(memory, space) => {
        "the unfinished pass needs --memory {memory} --scratch {space}"
      }
    }
  }
}

// Returns the pass to resume or begin, or none if the grid is at the requested step.
pub fn next_pass(journal: Journal, request: Request) -> Pass? {
  // No pass overshoots or breaks a limit, even one that was begun with other limits.
  claim if succeeds and result is some(pass) {
    pass.to_step() <= request.to_step and pass.fits(request.limits)
  }

  claim (succeeds and result is none) == (journal == :even(journal.grid(), request.to_step))

  // A new pass starts where the grid is, and takes the most steps that the request allows.
  claim if journal is :even(grid, step) {
    every other: Tiling {
      if other.grid == grid
          and step + other.steps <= request.to_step
          and other.steps <= (request.max_steps_per_pass else other.steps)
          and request.limits.allow(other) {
        succeeds
          and result is some(pass)
          and pass.from_step() == step
          and pass.steps() >= other.steps
      }
    }
  }

  match journal {
    :in_tiles(pass) => resume(:in_tiles(pass), request)
    :in_bands(pass) => resume(:in_bands(pass), request)
    :even(grid, step) => {
      if step > request.to_step { fail Refusal.already_past(step) }
      if step == request.to_step { return none }
      wanted = min(request.to_step - step, request.max_steps_per_pass else request.to_step)
      tiling = planner.plan(grid, wanted, request.limits) else fail Refusal.nothing_fits
      method.choose(tiling, step, request.limits, request.core_count)
    }
  }
}

fn resume(pass: Pass, request: Request) -> Pass {
  claim if succeeds {
    result == pass and pass.to_step() <= request.to_step and pass.fits(request.limits)
  }

  if pass.to_step() > request.to_step { fail Refusal.already_past(pass.to_step()) }
  if not pass.fits(request.limits) {
    fail Refusal.unfinished_pass_needs(pass.needs().memory, pass.needs().scratch)
  }

  pass
}

// The threads of a pass in bands write the journal too, so the entry has to come after they've all
// ended.
spec fn is_even(folder: GridFolder) -> Bool {
  last journal_file.save(saved_in, saved, _) returned _
    and saved_in == folder
    and saved is :even(..)
    and band_pass.run_threads never failed
    and after band_pass.run_threads(_, _, _, _, _) returned _ { journal_file.save returned _ }
}

// Whether the journal was even when this run found it, has been synced since, and has had no other
// entry.
spec fn is_still_even(folder: GridFolder) -> Bool {
  last journal_file.load_by_handle(loaded_from) returned found
    and loaded_from == folder
    and found.entry is :even(..)
    and band_pass.run_threads never called
    and not (journal_file.save returned _)
    and (every journal_file.save(_, saved, _) failed _ { saved == found.entry })
    and last io.Folder.sync(_, synced) returned _
    and synced == ""
}

// Calls `announce` before each pass, and returns the last journal entry.
pub fn run(folder: GridFolder, request: Request, announce: fn(Pass)) -> Journal {
  claim if succeeds { result is :even(_, step) and step == request.to_step }

  // The scratch file is only dropped, or made anew, once every cell is durably at the same step.
  claim before io.Folder.remove(_, removed, _) {
    removed == GridFile.scratch.file_name and (is_even(folder) or is_still_even(folder))
  } except [announce]

  claim before scratch.create(_, _, _) { is_even(folder) } except [announce]

  claim never uses journal_file.save_progress except [band_pass.run_threads, announce]

  // Nothing is changed until the cells are locked against every other command.
  claim before io.File.write_at(_, _, _) { locks.has_locked_grid(folder, false) } except [announce]
  claim before io.File.add(_, _) { locks.has_locked_grid(folder, false) } except [announce]
  claim before io.File.resize(_, _) { locks.has_locked_grid(folder, false) } except [announce]
  claim before io.Folder.remove(_, _, _) { locks.has_locked_grid(folder, false) } except [announce]
  claim before journal_file.save(_, _, _) { locks.has_locked_grid(folder, false) } except [announce]
  claim before journal_file.save_progress(_, _, _) { locks.has_locked_grid(folder, false) } except [
    announce,
  ]

  (locked, found) =
    locks.lock_grid(folder, shared: false, () => journal_file.load_by_handle(folder))
  var journal = found.entry, mark = found.mark
  grid_folder.check_size(locked.cells, journal.grid())

  full_disk.trim_log(folder, found.mark)
  full_disk.save_again(folder, found)
  var buffers = PassBuffers(), is_first = true
  loop {
    invariant journal_file.has_journaled(folder, journal)

    if journal is :even(..) { folder.remove(:scratch) }
    var recorder = Recorder.open(folder, journal, mark, should_check: is_first)
    pass = next_pass(journal, request) else return journal
    announce(pass)

    // Until a pass journals its first overwrite, another run may plan a new one.
    if journal is :even(..) { full_disk.make_scratch(folder, pass) }

    journal = finish_pass(folder, locked.cells, pass, edit recorder, edit buffers)
    (mark, is_first) = (recorder.synced, false)
  }
}

// Returns the last journal entry, which is an even one.
fn finish_pass(
  folder: GridFolder,
  cells: io.File,
  pass: Pass,
  edit recorder: Recorder,
  edit buffers: PassBuffers,
) -> Journal {
  buffers.prepare_for(pass)
  match pass {
    :in_tiles(start) => tile_pass.finish(folder, cells, start, edit recorder)
    :in_bands(start) => band_pass.finish(folder, cells, start, edit recorder, edit buffers.pipeline)
  } catch io.Error(error) {
    if error.reason is :full { full_disk.trim_log_after_failure(folder) }
    fail error
  }
}
