import ./plain

test "series of any range read back" (ranges: [(plain.Bits, u8); 3], first: u32) {
  lists = ranges.map(((bits, seed)) => plain.narrow_noise(1 + Int(seed), bits, seed))
  var body = List<u8>(), read = List<List<u32>>()
  for probe, values in lists { put(edit body, probe, first, values) }
  each_in(body, series => {
    expect series.probe == read.size and series.first == first
    read.push(List.filled_by(series.count, at => series.value(at)))
  })

  expect read == lists
}
