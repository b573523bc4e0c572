// Runs passes until the grid reaches a step, starting from wherever the journal says that it is.
import io
import ./folder
import ./journal { Journal, Pass, Step }
import ./passes
import ./planner { Limits }
import ./scratch
import ./tiling { Steps, Tiling }

// The step is a total and not a count, so repeating a request never steps the grid too far.
pub data Request { to_step: Step, limits: Limits, max_steps_per_pass: Steps? = none }

pub type Refusal =
  | already_past(step: Step)
  | nothing_fits
  | unfinished_pass_needs(memory: Int, scratch: Int)

pub Refusal is Shown {
  fn text(self) -> LogLine {
    match self {
      :already_past(step) => "the grid can't go back from step {step}"
      :nothing_fits => "not even one step fits in that memory and scratch space"
      :unfinished_pass_needs(memory, space) => {
        "the unfinished pass needs --memory {memory} --scratch {space}"
      }
    }
  }
}

// Returns the pass to resume or begin, or none if the grid is at the requested step.
pub fn next_pass(journal: Journal, request: Request) -> Pass? {
  // No pass overshoots or breaks a limit, even one that was begun with other limits.
  claim if succeeds and result is some(pass) {
    pass.to_step <= request.to_step and request.limits.allow(pass.tiling)
  }

  claim (succeeds and result is none) == (journal == :even(journal.grid(), request.to_step))

  // A new pass starts where the grid is, and takes the most steps that the request allows.
  claim if journal is :even(grid, step) {
    every other: Tiling {
      if other.grid == grid
          and step + other.steps <= request.to_step
          and other.steps <= (request.max_steps_per_pass else other.steps)
          and request.limits.allow(other) {
        succeeds
          and result is some(pass)
          and pass.from_step() == step
          and pass.tiling.steps >= other.steps
      }
    }
  }

  match journal {
    :banded(_) => panic("no run writes this yet")
    :uneven(pass) => {
      if pass.to_step > request.to_step { fail Refusal.already_past(pass.to_step) }
      if not request.limits.allow(pass.tiling) {
        memory = planner.memory_needed(pass.tiling)
        fail Refusal.unfinished_pass_needs(memory, planner.scratch_needed(pass.tiling))
      }

      pass
    }
    :even(grid, step) => {
      if step > request.to_step { fail Refusal.already_past(step) }
      if step == request.to_step { return none }
      wanted = min(request.to_step - step, request.max_steps_per_pass else request.to_step)
      tiling = planner.plan(grid, wanted, request.limits) else fail Refusal.nothing_fits
      Pass.new(tiling, step)
    }
  }
}

// Calls `announce` before each pass, and returns the last journal entry.
pub fn run(path: Path, request: Request, announce: fn(Pass)) -> Journal {
  claim if succeeds { result is :even(_, step) and step == request.to_step }

  // The scratch file is only dropped once every tile is durably at the same step.
  claim before io.remove(_, _) {
    last folder.save_journal(_, saved) returned _ and saved is :even(..)
  } except [announce]

  _lock = folder.lock(path)
  var journal = folder.load_journal(path)
  cells = io.open_to_write(folder.cells_path(path), create: false)
  folder.check_size(cells, journal.grid())

  // An earlier run may have been stopped before its last entry was durable, and this one is about
  // to rely on it.
  folder.save_journal(path, journal)
  loop {
    if journal is :even(..) { io.remove(folder.scratch_path(path)) }
    pass = next_pass(journal, request) else return journal
    announce(pass)

    // A pass is only journaled at its first overwrite. Until then, another run may plan a new one.
    if journal is :even(..) {
      size = scratch.file_bytes(pass.tiling)
      scratch.create(folder.scratch_path(path), size, planner.memory_needed(pass.tiling))
    }

    journal = passes.finish(path, cells, pass)
  }
}
