import system { FakeDisk }
import ./geometry { Dimensions }
import ./plain

with Fs, Disk, FileInfo, FileControl = FakeDisk.new()

const region = Region { start: 8, area: Rect { left: 2, top: 1, right: 6, bottom: 21 } }
const largest = Dimensions { width: 4, height: 20 }

fn noisy_window(area: Rect) -> Window {
  var window = Window.new(area, largest)
  for y in area.top..area.bottom { window.row(area, y).copy_from(plain.noise(area.width(), y)) }
  window
}

test "a part of what was written reads back into a window that it overlaps" {
  file = io.open_to_write("cells")
  written = noisy_window(region.area)
  checksum = write(file, region, region.area, written)
  expect checksum == crc.crc32c(0, Fs.files["cells"][8..]) and file.size() == region.end()

  part = each(region.area, Rect { left: 3, top: 4, right: 6, bottom: 15 })
  var window = Window.new(Rect { left: 4, top: 9, right: 8, bottom: 12 }, largest)
  expect (read(file, region, part, edit window) == checksum) == (part == region.area)
  for y in 9..12 {
    expect window.row(window.area, y) == written.row(region.area, y)[2..] + [0, 0]
  }
}

test "rows that are longer than a batch are stored in order, and read back" {
  size = Dimensions { width: batch_bytes / cell_bytes + each(0, 1, 70_000), height: 2 }
  whole = Region { start: 0, area: size.area() }
  cells = plain.noise(2 * size.width, 1)
  var written = Window.new(whole.area, size)
  for y in 0..2 {
    written.row(whole.area, y).copy_from(cells[y * size.width..][..size.width])
  }

  file = io.open_to_write("cells")
  checksum = write(file, whole, whole.area, written)
  expect Fs.files["cells"] == plain.file_bytes(cells)
  expect checksum == crc.crc32c(0, Fs.files["cells"])

  inner = Rect { ..whole.area, left: each(3, size.width - 2), right: size.width - 1 }
  var window = Window.new(inner, size)
  expect read(file, whole, whole.area, edit window) == checksum
  for y in 0..2 { expect window.row(inner, y) == written.row(inner, y) }
}

test "a file that ends early is an error" {
  var window = noisy_window(region.area)
  expect read(io.open_to_write("cells"), region, region.area, edit window) fails io.Error {
    reason: :changed,
    ..,
  }
}
