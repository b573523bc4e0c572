// Loads and saves the file `journal`.
import io
import ./directory { Directory, FolderError, GridFile }
import ./journal { BandPass, Contents, Journal, LogMark }

pub fn load_by_handle(dir: Directory) -> Contents { load_with(() => dir.read(:journal)) }

// For a command that uses no other file of the grid, and so needn't be able to open its folder.
pub fn load_by_path(path: Path) -> Journal {
  load_with(() => io.read(GridFile.journal.path_in(path))).entry
}

fn load_with(read: fn() -> List<u8> fails io.Error) -> Contents {
  encoded = read() catch io.Error { reason: :missing, .. } { fail FolderError.no_journal }
  journal.decode(encoded) else fail FolderError.damaged_journal
}

spec fn has_replaced_journal(dir: Directory, entry: Journal, mark: LogMark?) -> Bool {
  last Directory.save(saved_in, file, encoded) returned _
    and saved_in == dir
    and file is :journal
    and encoded == journal.encode(entry, mark)
}

// The journal is durable when this returns. After a crash, it's the old one or the new one.
pub fn save(dir: Directory, entry: Journal, mark: LogMark?) {
  claim if succeeds { has_replaced_journal(dir, entry, mark) }

  dir.save(:journal, journal.encode(entry, mark))
}

// Whether this is the latest entry that `save` was given, and it was saved.
pub spec fn has_journaled(dir: Directory, entry: Journal) -> Bool {
  last save(saved_in, saved, _) returned _ and saved_in == dir and saved == entry
}

// Does what `save` does, for the thread that journals a pass in bands. It has its own name
// because a claim can't ask for the last call of a function that other threads call.
pub fn save_progress(dir: Directory, pass: BandPass, mark: LogMark?) {
  claim if succeeds { has_replaced_journal(dir, :in_bands(pass), mark) }

  dir.save(:journal, journal.encode(:in_bands(pass), mark))
}
