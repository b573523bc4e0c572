// Loads and saves the file `journal`.
import io
import ./grid_folder { FolderError, GridFile, GridFolder }
import ./journal { BandPass, Contents, Journal, LogMark }

pub fn load_by_handle(folder: GridFolder) -> Contents { load_with(() => folder.read(:journal)) }

// For a command that uses no other file of the grid, and so needn't be able to open its folder.
pub fn load_by_path(path: Path) -> Journal {
  load_with(() => io.read(GridFile.journal.path_in(path))).entry
}

fn load_with(read: fn() -> List<u8> fails io.Error) -> Contents {
  encoded = read() catch io.Error { reason: :missing, .. } { fail FolderError.no_journal }
  journal.decode(encoded) else fail FolderError.damaged_journal
}

spec fn has_replaced_journal(folder: GridFolder, entry: Journal, mark: LogMark?) -> Bool {
  last GridFolder.save(saved_in, file, encoded) returned _
    and saved_in == folder
    and file is :journal
    and encoded == journal.encode(entry, mark)
}

// The journal is durable when this returns. After a crash, it's the old one or the new one.
pub fn save(folder: GridFolder, entry: Journal, mark: LogMark?) {
  claim if succeeds { has_replaced_journal(folder, entry, mark) }

  folder.save(:journal, journal.encode(entry, mark))
}

// Whether this is the latest entry that `save` was given, and it was saved.
pub spec fn has_journaled(folder: GridFolder, entry: Journal) -> Bool {
  last save(saved_in, saved, _) returned _ and saved_in == folder and saved == entry
}

// Does what `save` does, for the thread that journals a pass in bands. It has its own name
// because a claim can't ask for the last call of a function that other threads call.
pub fn save_progress(folder: GridFolder, pass: BandPass, mark: LogMark?) {
  claim if succeeds { has_replaced_journal(folder, :in_bands(pass), mark) }

  folder.save(:journal, journal.encode(:in_bands(pass), mark))
}
