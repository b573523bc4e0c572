// The probe log, which has each list of probes and then the readings that it took.
//
// It's only added to, and the journal's mark says how much of it counts. A record is its body's
// size, its body, that size again and a checksum. The checksum carries on from the record before,
// so the one in the mark stands for the whole log.
import bytes { Bytes }
import crc
import io
import ./geometry { Coordinate }
import ./grid_folder { GridFile, GridFolder }
import ./journal { LogMark, LogNumber, Step }
import ./probes { Probe }
import ./tiling { Steps }

pub data Damaged {}

pub Damaged is Shown {
  fn text(self) -> LogLine {
    "the stored probes or readings are damaged or lost, and watch with --clear starts afresh"
  }
}

// A list that was given at `from_step`, and the reading that `watch` took then of each probe, if it
// took one. Runs read the probes after that, up to the step of the next list.
pub data ProbeList { from_step: Step, probes: List<Probe>, first_values: List<u32?> }
  where first_values.size == probes.size

// The log's format for a list, which has a row for each probe.
data StoredList {
  from_step: Step,
  probes: List<StoredRow>,
  previous_at: Size? = none,  // where the list before it is, which earlier builds didn't store
}

data StoredRow {
  name: Text,
  x: Coordinate,
  y: Coordinate,
  interval: Steps,
  first_value: u32? = none,
}

StoredList is Bytes { is_saved = true }

fn StoredList.new(list: ProbeList, previous_at: Size?) -> StoredList {
  claim result.from_step == list.from_step and result.probes.size == list.probes.size
  claim every at in 0..list.probes.size {
    row = result.probes[at]
    row.probe() == list.probes[at] and row.first_value == list.first_values[at]
  }

  rows = List.filled_by(list.probes.size, at => {
    Probe { name, x, y, interval } = list.probes[at]
    StoredRow { name, x, y, interval, first_value: list.first_values[at] }
  })

  StoredList { from_step: list.from_step, probes: rows, previous_at }
}

fn StoredList.list(take self) -> ProbeList {
  first_values = @probes.map(row => row.first_value)
  var list = List<Probe>()
  list.reserve(@probes.size)
  for row in take @probes { list.push(row.probe()) }
  ProbeList { from_step: @from_step, probes: list, first_values }
}

fn StoredRow.probe(take self) -> Probe { Probe { name: @name, x: @x, y: @y, interval: @interval } }

// A body's first byte says which kind it is.
pub type Record = list(ProbeList) | readings([u8])

const list_kind = u8(1)
const readings_kind = u8(2)

const frame_bytes = 12

// No body is this large, so a damaged size can't take much memory.
const max_body_bytes = 192 * 1024

// `mark` covers what has been added, which isn't durable until the file is synced.
pub type Log { file: io.File, pub readonly mark: LogMark, buffer: List<u8> = [] }

fn log_file(number: LogNumber) -> GridFile {
  if number == 1 { :first_log } else { :second_log }
}

pub fn remove(folder: GridFolder, number: LogNumber) {
  claim before io.Folder.remove(_, name, _) {
    name == if number == 1 { "probe-log-1" } else { "probe-log-2" }
  }

  folder.remove(log_file(number))
}

pub spec fn is_a_log(folder: GridFolder, file: io.File) -> Bool {
  file.name == folder.name_of(:first_log) or file.name == folder.name_of(:second_log)
}

// Makes an empty log, in place of any file that has its name.
pub fn Log.create(folder: GridFolder, number: LogNumber) -> Log {
  claim if succeeds { is_a_log(folder, result.file) }

  remove(folder, number)
  file = folder.open_to_write(log_file(number), create: true)
  Log { file, mark: LogMark { file: number, size: 0, checksum: 0, list_at: 0 } }
}

pub fn Log.open_to_read(folder: GridFolder, mark: LogMark) -> Log {
  open_with(mark, file => folder.open(file))
}

// Drops whatever follows the mark. Those bytes can't be written over instead, since a sync of them
// may have failed.
pub fn Log.open_to_add(folder: GridFolder, mark: LogMark) -> Log {
  claim if succeeds { is_a_log(folder, result.file) and result.mark == mark }

  // No reading that counts is cut off, and no other file is cut.
  claim before io.File.resize(file, size) { is_a_log(folder, file) and size == mark.size }

  log = open_with(mark, file => folder.open_to_write(file, create: false))
  if log.file.size() > mark.size { log.file.resize(mark.size) }
  log
}

fn open_with(mark: LogMark, open: fn(GridFile) -> io.File fails io.Error) -> Log {
  number = mark.file else fail Damaged {}
  file = open(log_file(number)) catch io.Error(error) {
    if error.reason is :missing | :is_folder | :not_file { fail Damaged {} }
    fail error
  }

  log = Log { file, mark }
  if log.file.stat().kind is not :file or log.checksum_before(mark.size) != mark.checksum {
    fail Damaged {}
  }

  log
}

fn Log.number_at(self, at: Int) -> u32 {
  if not (0 <= at <= @mark.size - 4) { fail Damaged {} }
  stored = @file.read_exact(at, 4) else fail Damaged {}
  stored.load_le32(0)
}

fn Log.checksum_before(self, at: Size) -> u32 {
  if at == 0 { 0 } else { @number_at(at - 4) }
}

// Loads and checks the record that starts at `at`, and returns where the next one does.
pub fn Log.load(edit self, at: Size) -> Size {
  body_bytes = Int(@number_at(at))
  size = body_bytes + frame_bytes
  if not (1 <= body_bytes <= max_body_bytes) or size > @mark.size - at { fail Damaged {} }

  @buffer.grow_to(size, 0)
  @buffer.truncate(size)
  if @file.read_at(at, edit @buffer) < size { fail Damaged {} }

  checksum = crc.crc32c(@checksum_before(at), @buffer[..size - 4])
  if checksum != @buffer.load_le32(size - 4) { fail Damaged {} }
  at + size
}

// The record that was loaded last.
pub fn Log.record(self) -> Record {
  if @has_readings() { :readings(@contents()) } else { :list(@stored_list().list()) }
}

fn Log.has_readings(self) -> Bool { @buffer[4] == readings_kind }
fn Log.contents(self) -> [u8] { @buffer[5..@buffer.size - 8] }

fn Log.stored_list(self) -> StoredList {
  bytes.try_decode<StoredList>(@contents()) else fail Damaged {}
}

fn Log.load_list(edit self, at: Size) -> StoredList {
  _ = @load(at)
  if @has_readings() { fail Damaged {} }
  @stored_list()
}

pub fn Log.current_probes(edit self) -> List<Probe> { @load_list(@mark.list_at).list().probes }

// Calls `f` with each probe that has a reading at `step`, where the last pass ended. Any number of
// lists may have been given at that step, and a run took the readings of the one before them.
pub fn Log.each_probe_read(edit self, step: Step, f: fn(Probe)) {
  if @mark.size == 0 { return }

  var at = @mark.list_at
  loop {
    stored = @load_list(at)
    previous_at = stored.previous_at
    list = stored.list()
    has_run = list.from_step < step
    for place, probe in list.probes {
      is_read = if has_run { probe.is_due(step) } else { list.first_values[place] is not none }
      if is_read { f(probe) }
    }

    if has_run or at == 0 { return }
    at = previous_at else @find_list_before(at)
  }
}

// This has to go back through every record of readings in between.
fn Log.find_list_before(self, end: Size) -> Size {
  var at = @start_of_record(end)
  while u8.wrap(@number_at(at + 4)) == readings_kind { at = @start_of_record(at) }
  at
}

fn Log.start_of_record(self, end: Size) -> Size {
  Size.of(end - frame_bytes - @number_at(end - 8)) else fail Damaged {}
}

// Checking all of a long history would take longer than a short run does.
const recent_bytes = 128 << 20
const recent_records = 10_000

pub fn Log.check_recent(edit self) {
  var end = @mark.size
  for _ in 0..recent_records {
    if end == 0 or @mark.size - end >= recent_bytes { return }

    start = @start_of_record(end)
    if @load(start) != end { fail Damaged {} }
    end = start
  }
}

// The system says `missing` if the log has been removed or replaced since it was opened.
pub fn Log.sync(self) {
  claim if succeeds {
    any io.File.sync(file) returned _ { file.name == @file.name }
  }

  @file.sync() catch io.Error { reason: :missing, .. } { fail Damaged {} }
}

// A buffer that grew in the threads of each pass would pile up in their heaps, beyond the memory
// limit.
pub fn Log.reserve_buffer(edit self) {
  @buffer.clear()
  @buffer.reserve(max_body_bytes + frame_bytes)
}

pub fn Log.add_list(edit self, list: ProbeList) {
  list_at = @mark.size
  stored = StoredList(list, if list_at > 0 { @mark.list_at } else { none })
  @add(list_kind, (edit body) => bytes.encode_to(stored, edit body))
  @mark.list_at = list_at
}

// `fill` adds the readings to the end of the list that it's given.
pub fn Log.add_readings(edit self, fill: fn(edit List<u8>)) { @add(readings_kind, fill) }

fn Log.add(edit self, kind: u8, fill: fn(edit List<u8>)) {
  claim before io.File.add(file, _) { file.name == (old self).file.name }

  @buffer.clear()
  @buffer.put_le32(0)
  @buffer.push(kind)
  fill(edit @buffer)

  body_bytes = @buffer.size - 4
  if body_bytes > max_body_bytes { panic("a record has to be small enough to load") }
  @buffer.store_le32(0, u32(body_bytes))
  @buffer.put_le32(u32(body_bytes))
  checksum = crc.crc32c(@mark.checksum, @buffer)
  @buffer.put_le32(checksum)

  @file.add(@buffer)
  @mark = LogMark { ..@mark, size: @mark.size + @buffer.size, checksum }
}
