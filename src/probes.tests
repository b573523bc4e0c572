import system { FakeDisk }

with Fs, Disk, FileInfo, FileControl = FakeDisk.new()

fn read(text: [u8]) -> List<Probe> {
  Fs.files["list"] = copy text
  read_list("list", Dimensions { width: 12, height: 10 }).map(listed => listed.probe)
}

test "a list may have tabs, blank lines, CR LF and probes that share a cell" {
  longest = "Az09-_".repeat(5) + "xy"
  expect read(" a\t11  9 1 \r\n\n \t\r\nA 11 9 1000000000000000000\n{longest} 0 00 07") == [
    Probe { name: "a", x: 11, y: 9, interval: 1 },
    Probe { name: "A", x: 11, y: 9, interval: 1_000_000_000_000_000_000 },
    Probe { name: longest, x: 0, y: 0, interval: 7 },
  ]
}

test "a list may be empty" { expect read(each("", "\n", " \r\n\t")).is_empty() }

fn expect_bad(line: [u8], problem: Problem) {
  expect read(concat(["first 0 0 1\n\n", line, "\nalso bad\n"])) fails BadLine {
    number: 3,
    problem,
  }
}

test "a bad list is refused at its first bad line" {
  for line in ["a 1 1", "a 1 1 1 1", "a,1,1,1", "a\r1 1 1"] { expect_bad(line, :wrong_fields) }
  for name in ["a,b", "a.b", "é", "x".repeat(33)] { expect_bad("{name} 1 1 1", :bad_name) }
  expect_bad([0xff, ' ', '1', ' ', '1', ' ', '1'], :bad_name)
  expect_bad("first 1 1 1", :repeated_name)
  for cell in ["12 0", "0 10", "-1 0", "+1 0", "0 1.0", "0 18446744073709551616"] {
    expect_bad("a {cell} 1", :bad_cell)
  }

  for interval in ["0", "-1", "1e3", "1000000000000000001", "18446744073709551617"] {
    expect_bad("a 1 1 {interval}", :bad_interval)
  }
}

test "a list has up to 1,000 probes" {
  full = List.filled_by(1000, index => "p{index} 0 0 1\n\n").join("")
  expect read(full).size == 1000
  expect read(full + "last 0 0 1") fails BadLine { number: 2001, problem: :too_many }
}

test "a line is bad just if it has more than 4,096 bytes, without its ending" {
  (start, number) = each(("", 1), ("\u{feff}", 1), ("first 0 0 1\r\n\n", 3))
  (line, size) = (each("", "a 1 1 1"), each(4095, 4096, 4097, 4098, 4101, 4102, 100_000))
  text = start + line.pad_end(size) + each("", "\n", "\r\n", "\nlast 0 0 1\n")
  if size <= 4096 {
    expect read(text).size == text.count(" 1 1 1") + text.count(" 0 0 1")
  } else {
    expect read(text) fails BadLine { number, .. }
  }
}

test "a bad line is reported before a long one that follows it" {
  expect read("a\n" + " ".repeat(each(4097, 100_000))) fails BadLine { number: 1, .. }
}
