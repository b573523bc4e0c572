// Probes, which name the cells that a run reads, and the lists that people write of them. tap.stet
// tells the way from a list to its readings.
import io
import ./geometry { Coordinate, Dimensions }
import ./tiling { Steps }

pub const max_probes = 1000

const max_line_bytes = 4096
const max_name_bytes = 32
const name_bytes = ascii_set_where(c => c is 'a'..='z' | 'A'..='Z' | '0'..='9' | '-' | '_')
const separators = ascii_set(" \t")

// A line of a list. Its cell is read at each step that's a multiple of `interval`.
pub data Probe { name: Text, x: Coordinate, y: Coordinate, interval: Steps }

pub fn Probe.is_due(self, step: Int) -> Bool { step % @interval == 0 }

// Probes of different lists take the same reading at a step if they agree in this.
pub fn Probe.identity(self) -> (Text, Int, Int) { (@name, @x, @y) }

pub table Problem | message: LogLine {
  too_long        | "a line can have at most 4,096 bytes"
  wrong_fields    | "expected NAME X Y EVERY"
  bad_name        | "NAME must be 1 to 32 ASCII letters, digits, - or _"
  repeated_name   | "an earlier probe has that name"
  bad_cell        | "X and Y must be a column and a row of the grid, counting from 0"
  bad_interval    | "EVERY must be 1 to 10^18"
  too_many        | "a list can have at most 1,000 probes"
}

pub data BadLine { number: Int, problem: Problem }

pub BadLine is Shown {
  fn text(self) -> LogLine { "line {@number}: {@problem.message}" }
}

// A probe, and the number of the line that gave it.
pub data Listed { number: Int, probe: Probe }

pub fn read_list(path: Path, grid: Dimensions) -> List<Listed> {
  claim never uses files except [files.read]

  var list = List<Listed>(), number = 0

  // The reader's limit also counts a byte-order mark and a CR LF.
  io.reader(path).each_line(max_line_bytes + 5, line => {
    number += 1
    add_line(edit list, number, line, grid) catch problem { fail BadLine { number, problem } }
  }) catch io.Error { reason: :too_large, .. } {
    fail BadLine { number: number + 1, problem: :too_long }
  }

  list
}

// Returns a list's probes, for a grid that may not be the size that it was read for.
pub fn place(list: [Listed], grid: Dimensions) -> List<Probe> {
  claim if succeeds {
    every probe in result { grid.area().has(probe.x, probe.y) }
  }

  for Listed { number, probe } in list {
    if probe.x >= grid.width or probe.y >= grid.height {
      fail BadLine { number, problem: :bad_cell }
    }
  }

  list.map(listed => listed.probe)
}

fn add_line(edit list: List<Listed>, number: Int, line: [u8], grid: Dimensions) {
  if line.size > max_line_bytes { fail Problem.too_long }

  fields = line.split_in(separators).filter(field => not field.is_empty())
  if fields.is_empty() { return }

  probe = parse(fields, grid)
  if list.any(earlier => earlier.probe.name == probe.name) { fail Problem.repeated_name }
  if list.size >= max_probes { fail Problem.too_many }
  list.push(Listed { number, probe })
}

fn parse(fields: [[u8]], grid: Dimensions) -> Probe {
  claim if succeeds { grid.area().has(result.x, result.y) }

  [name, column, row, period] = fields else fail Problem.wrong_fields
  if name.size > max_name_bytes or not name.all(byte => name_bytes.has(byte)) {
    fail Problem.bad_name
  }

  x = column.parse_digits(10) else fail Problem.bad_cell
  y = row.parse_digits(10) else fail Problem.bad_cell
  if x >= grid.width or y >= grid.height { fail Problem.bad_cell }

  number = period.parse_digits(10) else fail Problem.bad_interval
  interval = Steps.of(number) else fail Problem.bad_interval
  Probe { name: name.utf8_lossy(), x, y, interval }
}
