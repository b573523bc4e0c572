// The gridstep command.
import cli
import io
import ./folder
import ./geometry { Dimensions, Side }
import ./report

// Steps a grid in place. FOLDER/cells holds it row by row, as little-endian 32-bit integers.
type Command =
  | init(folder: cli.File, GridOptions)  // take FOLDER/cells as step 0
  | status(folder: cli.File)             // say which step the grid is at

data GridOptions {
  width: Side,   // cells in a row
  height: Side,  // rows
}

Command is cli.Cli
GridOptions is cli.Cli

fn execute(command: Command) {
  match command {
    :init(named, GridOptions { width, height }) => {
      folder.init(named.path(), Dimensions { width, height })
    }
    :status(named) => Console.print(report.status(folder.load_journal(named.path())))
  }
}

fn main() -> u8 {
  command = cli.read<Command>("gridstep") catch e { return cli.report(e) }
  execute(command) catch e { return io.report(1, "gridstep: {e}") }
  0
}
