// A grid's folder. It holds `cells`, `journal` and, during a pass, `scratch`. A grid that's
// watched has a probe log too.
import io
import ./directory { Directory, GridFile }
import ./geometry { Dimensions, cell_bytes }
import ./journal { BandPass, Contents, Journal, LogMark, LogNumber }

pub type FolderError =
  | busy
  | no_journal
  | has_journal
  | lost_journal
  | has_probe_log
  | damaged_journal
  | uneven
  | wrong_size(found: Int, expected: Int)

pub FolderError is Shown {
  fn text(self) -> LogLine {
    match self {
      :busy => "the grid is busy with another command"
      :no_journal => "there's no journal in that folder, so run init first"
      :has_journal => "that folder already has a journal"
      :lost_journal => "the journal of an unfinished pass is missing, so the cells may be uneven"
      :has_probe_log => "that folder has an earlier grid's probes or readings"
      :damaged_journal => "the journal is damaged"
      :uneven => "the grid is in the middle of a pass, so run it again to finish"
      :wrong_size(found, expected) => "the cells file has {found} bytes, but should have {expected}"
    }
  }
}

pub fn log_file(number: LogNumber) -> GridFile {
  if number == 1 { :first_log } else { :second_log }
}

pub fn load(dir: Directory) -> Contents { load_with(() => dir.read(:journal)) }

// For a command that uses no other file of the grid, and so needn't be able to open its folder.
pub fn load_journal(path: Path) -> Journal {
  load_with(() => io.read(GridFile.journal.path_in(path))).entry
}

fn load_with(read: fn() -> List<u8> fails io.Error) -> Contents {
  encoded = read() catch io.Error { reason: :missing, .. } { fail FolderError.no_journal }
  journal.decode(encoded) else fail FolderError.damaged_journal
}

spec fn has_replaced_journal(dir: Directory, entry: Journal, mark: LogMark?) -> Bool {
  last Directory.save(saved_in, file, encoded) returned _
    and saved_in == dir
    and file is :journal
    and encoded == journal.encode(entry, mark)
}

// The journal is durable when this returns. After a crash, it's the old one or the new one.
pub fn save_journal(dir: Directory, entry: Journal, mark: LogMark?) {
  claim if succeeds { has_replaced_journal(dir, entry, mark) }

  dir.save(:journal, journal.encode(entry, mark))
}

// Whether this is the latest entry that `save_journal` was given, and it was saved.
pub spec fn has_journaled(dir: Directory, entry: Journal) -> Bool {
  last save_journal(saved_in, saved, _) returned _ and saved_in == dir and saved == entry
}

// Does what `save_journal` does, for the thread that journals a pass in bands. It has its own name
// because a claim can't ask for the last call of a function that other threads call.
pub fn save_progress(dir: Directory, pass: BandPass, mark: LogMark?) {
  claim if succeeds { has_replaced_journal(dir, :in_bands(pass), mark) }

  dir.save(:journal, journal.encode(:in_bands(pass), mark))
}

pub fn remove_log(dir: Directory, number: LogNumber) { dir.remove(log_file(number)) }

pub fn check_size(cells: io.File, grid: Dimensions) {
  (found, expected) = (cells.size(), cell_bytes * grid.area().cell_count())
  if found != expected { fail FolderError.wrong_size(found, expected) }
}
