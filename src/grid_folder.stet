// A grid's folder, once it's open. Its files are found through the handle, so they're the same
// grid's even if the folder is renamed, or its name is given to another.
//
// It differs from an `io.Folder` in following a link that stays inside it.
import io
import ./geometry { Dimensions, cell_bytes }

pub table GridFile | file_name: Str {
  cells            | "cells"
  journal          | "journal"
  scratch          | "scratch"
  first_log        | "probe-log-1"
  second_log       | "probe-log-2"
}

claim every file: GridFile {
  every other: GridFile { file == other or file.file_name != other.file_name }
}

// The names are written out so that the compiler can check them against the program's limits.
pub fn GridFile.path_in(self, folder: Path) -> Path {
  match self {
    :cells => "{folder}/cells"
    :journal => "{folder}/journal"
    :scratch => "{folder}/scratch"
    :first_log => "{folder}/probe-log-1"
    :second_log => "{folder}/probe-log-2"
  }
}

pub type FolderError =
  | busy
  | no_journal
  | has_journal
  | lost_journal
  | has_probe_log
  | damaged_journal
  | uneven
  | wrong_size(found: Int, expected: Int)

pub FolderError is Shown {
  fn text(self) -> LogLine {
    match self {
      :busy => "the grid is busy with another command"
      :no_journal => "there's no journal in that folder, so run init first"
      :has_journal => "that folder already has a journal"
      :lost_journal => "the journal of an unfinished pass is missing, so the cells may be uneven"
      :has_probe_log => "that folder has an earlier grid's probes or readings"
      :damaged_journal => "the journal is damaged"
      :uneven => "the grid is in the middle of a pass, so run it again to finish"
      :wrong_size(found, expected) => "the cells file has {found} bytes, but should have {expected}"
    }
  }
}

pub type GridFolder { path: Path, opened: io.Folder }

pub fn GridFolder.open_to_read(path: Path) -> GridFolder {
  GridFolder { path, opened: io.Folder.open_to_read(path) }
}

pub fn GridFolder.open_to_edit(path: Path) -> GridFolder {
  GridFolder { path, opened: io.Folder.open_to_edit(path) }
}

// What messages and claims call it.
pub fn GridFolder.name_of(self, file: GridFile) -> Text { @opened.name_of(file.file_name) }

// It doesn't wait.
pub fn GridFolder.lock(self, shared: Bool) -> io.Lock { @opened.lock(0s, shared) }

pub fn GridFolder.exists(self, file: GridFile) -> Bool { @opened.exists(file.file_name) }
pub fn GridFolder.remove(self, file: GridFile) { @opened.remove(file.file_name) }
pub fn GridFolder.sync(self) { @opened.sync() }

// Whether `follow` has just found this file there.
spec fn is_place_of(file: GridFile, name: Str) -> Bool {
  last GridFolder.follow(_, followed) returned target and followed == file and target == name
}

pub fn GridFolder.read(self, file: GridFile) -> List<u8> {
  claim before io.Folder.read(_, name, _) { is_place_of(file, name) }

  @opened.read(@follow(file))
}

pub fn GridFolder.save(self, file: GridFile, contents: [u8]) {
  claim if succeeds {
    last io.Folder.save(_, name, saved, _, is_durable) returned _
      and saved == contents
      and is_durable
      and is_place_of(file, name)
  }

  @opened.save(@follow(file), contents)
}

// Other claims know a file by its name, so it has to be opened from the place that has that name.
pub fn GridFolder.open(self, file: GridFile) -> io.File {
  claim if succeeds { result.name == @name_of(file) and io.Folder.open returned _ }
  claim before io.Folder.open(_, name) { is_place_of(file, name) }
  claim never uses files except [GridFolder.follow, io.Folder.open]

  io.File.of(@opened.open(@follow(file)).into_handle(), @name_of(file))
}

pub fn GridFolder.open_to_write(self, file: GridFile, create: Bool) -> io.File {
  claim if succeeds {
    result.name == @name_of(file) and io.Folder.open_to_write returned _
  }

  claim before io.Folder.open_to_write(_, name, _, _, _) { is_place_of(file, name) }
  claim never uses files except [GridFolder.follow, io.Folder.open_to_write]

  io.File.of(@opened.open_to_write(@follow(file), create).into_handle(), @name_of(file))
}

// Returns where a file is below the folder, with no link on the way. A link can only be followed
// from the folder's name, so this fails with `changed` if that has come to lead somewhere else.
fn GridFolder.follow(self, file: GridFile) -> Text {
  claim never uses files except [files.read]

  // A file that isn't a link is under its own name.
  claim if succeeds {
    result == file.file_name or any io.Folder.stat(_, name) returned found {
      name == file.file_name and found?.kind is some(:link)
    }
  }

  name = file.file_name
  if @opened.stat(name)?.kind is not some(:link) { return name }

  link = file.path_in(@path)
  (top, real) = (io.real_path(@path), io.real_path(link)) catch io.Error(error) {
    fail if @is_at("", @path) { error } else { @opened.error(name, :changed) }
  }

  target = real.strip_prefix("{top}/") else fail @opened.error(name, :denied)
  if not @is_at(target, link) { fail @opened.error(name, :changed) }
  target
}

fn GridFolder.is_at(self, name: Str, path: Path) -> Bool {
  @opened.stat(name) is some(own) and io.stat(path) is some(named) and own.is_same_file(named)
}

pub fn check_size(cells: io.File, grid: Dimensions) {
  (found, expected) = (cells.size(), cell_bytes * grid.area().cell_count())
  if found != expected { fail FolderError.wrong_size(found, expected) }
}
