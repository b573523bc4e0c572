// The steps that keep a full disk from stopping a run that would fit, or the one after it.
import io
import ./grid_folder { GridFolder }
import ./journal { Contents, LogMark }
import ./journal_file
import ./method { Pass }
import ./probe_log { Damaged, Log }
import ./scratch

// Readings that a stopped pass didn't journal will be taken again, and may have filled the disk.
pub fn trim_log(folder: GridFolder, mark: LogMark?) {
  _ = Log.open_to_add(folder, mark else return) catch Damaged(_) { return }
}

// The failure is the one to report, so this has none of its own.
pub fn trim_log_after_failure(folder: GridFolder) {
  trim_log(folder, journal_file.load_by_handle(folder).mark) catch _ {}
}

// An earlier run may have been stopped before its last entry was durable, and this one is about to
// rely on it. If the disk is full, that run's scratch file may be what has taken the room.
pub fn save_again(folder: GridFolder, found: Contents) {
  journal_file.save(folder, found.entry, found.mark) catch io.Error(error) {
    if error.reason is not :full or found.entry is not :even(..) { fail error }

    folder.sync()
    folder.remove(:scratch)
    journal_file.save(folder, found.entry, found.mark)
  }
}

// A file that doesn't fit has filled the disk, so it isn't left there.
pub fn make_scratch(folder: GridFolder, pass: Pass) {
  scratch.create(folder, pass.scratch_file_bytes(), pass.needs().memory) catch io.Error(error) {
    folder.remove(:scratch) catch io.Error(_) {}  // The first error is the one to report.
    fail error
  }
}
