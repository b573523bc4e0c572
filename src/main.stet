// The gridstep command.
import cli
import cores
import io
import settings
import ./band_pass
import ./engine { Request }
import ./geometry { Dimensions, Side }
import ./grid_folder { FolderError, GridFolder }
import ./holes
import ./init
import ./journal { Step }
import ./journal_file
import ./locks
import ./planner { Limits }
import ./probe_log
import ./probes
import ./readings
import ./report
import ./sample
import ./scratch
import ./show
import ./tile_pass
import ./tiling { Steps }
import ./watch

// The claims on what's locked, journaled, written and removed name these calls, so there can be no
// others.
claim never uses io.Folder.remove except [engine.run, init.accept_cells, watch.replace_list]
claim never uses scratch.create except [engine.run]
claim never uses io.File.write_at except [engine.run, init.accept_cells]
claim never uses journal_file.save_progress except [engine.run]
claim never uses journal_file.save except [engine.run, init.accept_cells, watch.replace_list]

claim never uses io.File.write_at except [
  holes.fill,
  scratch.create,
  tile_pass.visit,
  band_pass.save_piece,
  band_pass.overwrite_rows,
]

claim never uses io.File.add except [probe_log.Log.add]
claim never uses io.File.resize except [probe_log.Log.open_to_add]
claim never uses io.Folder.save except [journal_file.save, journal_file.save_progress]
claim never uses io.Folder.lock except [locks.lock_grid]

// A folder's name may come to mean another grid at any time. So a command that uses several of its
// files opens the folder once, and reaches them all through that. This list also keeps out any way
// to change a file that the claims above don't name. Its last four functions go by a path, and each
// claims that it only reads.
claim never uses files except [
  io.Folder.open_to_read,
  io.Folder.open_to_edit,
  io.Folder.lock,
  io.Folder.exists,
  io.Folder.stat,
  io.Folder.read,
  io.Folder.open,
  io.Folder.open_to_write,
  io.Folder.save,
  io.Folder.remove,
  io.Folder.sync,
  io.File.lock,
  io.File.stat,
  io.File.size,
  io.File.read_at,
  io.File.read_exact,
  io.File.write_at,
  io.File.add,
  io.File.resize,
  io.File.sync,
  GridFolder.follow,
  probes.read_list,
  print_plan,
  print_status,
]

// Steps a grid in place. FOLDER/cells holds it row by row, as little-endian 32-bit integers.
type Command =
  | generate(SampleOptions)              // write random cells to standard output
  | init(folder: cli.File, GridOptions)  // take FOLDER/cells as step 0
  | plan(folder: cli.File, RunOptions)   // print the pass that run would take next
  | run(folder: cli.File, RunOptions)    // advance the grid, or resume a run that was stopped
  | status(folder: cli.File)             // say which step the grid is at
  | show(folder: cli.File)               // print the cells as text
  | readings(folder: cli.File)           // print the probes' readings as CSV
  // set the probes, a line NAME X Y EVERY for each, and read those that are due
  | watch(folder: cli.File, file: cli.File, WatchOptions)

data GridOptions {
  width: Side,   // cells in a row
  height: Side,  // rows
}

data SampleOptions {
  width: Side,    // cells in a row
  height: Side,   // rows
  seed: Int = 1,  // the same seed gives the same cells
}

data RunOptions {
  to: Step,                    // the step to reach, counting from init
  memory: ByteCount,           // the most memory for cells, such as 512M
  scratch: ByteCount,          // the most disk space beside the cells
  max_steps_per_pass: Steps?,  // take fewer steps than fit, for larger tiles
}

data WatchOptions {
  clear: Bool,  // drop the earlier readings
}

data ByteCount { bytes: Int }

ByteCount is Shown {
  fn text(self) -> Text { "{@bytes}" }
}

ByteCount is FromText {
  misfit = "must be a size, such as 4096, 64K or 2G"

  fn read(text: Str) -> ByteCount? {
    ByteCount { bytes: try settings.SizeBase.binary.parse_size(text) }
  }
}

Command is cli.Cli
GridOptions is cli.Cli
SampleOptions is cli.Cli
WatchOptions is cli.Cli

RunOptions is cli.Cli {
  to as "--to STEP", memory as "--memory SIZE", scratch as "--scratch SIZE"
}

fn RunOptions.request(self) -> Request {
  limits = Limits { memory: @memory.bytes, scratch: @scratch.bytes }
  Request {
    to_step: @to,
    limits,
    max_steps_per_pass: @max_steps_per_pass,
    core_count: cores.count(),
  }
}

fn print_result(line: Str) { io.with_stdout(add => add("{line}\n")) }

// A run's result is the grid, so a line that's lost is no reason to stop it or to fail. A buffered
// print would end the program once its reader had gone.
fn print_progress(line: Str) {
  io.write_stdout("{line}\n") catch io.Error(_) {}
}

fn print_plan(path: Path, request: Request) {
  claim never uses files except [files.read]

  journal = journal_file.load_by_path(path)
  print_result(match engine.next_pass(journal, request) {
    some(pass) => report.pass_summary(pass)
    none => report.status(journal)
  })
}

fn print_status(path: Path) {
  claim never uses files except [files.read]

  print_result(report.status(journal_file.load_by_path(path)))
}

fn print_readings(path: Path) {
  folder = GridFolder.open_to_read(path) catch io.Error { reason: :missing, .. } {
    fail FolderError.no_journal
  }

  io.with_stdout(add => readings.print(folder, add))
}

fn run(path: Path, request: Request) {
  folder = GridFolder.open_to_edit(path)
  journal = engine.run(folder, request, pass => print_progress(report.pass_summary(pass)))
  print_progress(report.status(journal))
}

fn execute(command: Command) {
  claim io.Folder.open_to_read.calls.size + io.Folder.open_to_edit.calls.size <= 1

  match command {
    :generate(SampleOptions { width, height, seed }) => {
      io.with_stdout(add => sample.generate(Dimensions { width, height }, seed, add))
    }
    :init(named, GridOptions { width, height }) => {
      init.accept_cells(GridFolder.open_to_edit(named.path()), Dimensions { width, height })
    }
    :plan(named, options) => print_plan(named.path(), options.request())
    :run(named, options) => run(named.path(), options.request())
    :status(named) => print_status(named.path())
    :show(named) => {
      folder = GridFolder.open_to_read(named.path())
      io.with_stdout(add => show.print(folder, add))
    }
    :watch(named, file, options) => {
      watch.replace_list(GridFolder.open_to_edit(named.path()), file.path(), options.clear)
    }
    :readings(named) => print_readings(named.path())
  }
}

fn main() -> u8 {
  command = cli.read<Command>("gridstep") catch e { return cli.report(e) }
  execute(command) catch e { return io.report(1, "gridstep: {e}") }
  0
}
