fn count_of(ranges: [(Int, Int)]) -> Int {
  var set = ByteSet.new()
  for (start, end) in ranges { set.add(Extent { start, end }) }
  set.count()
}

expect count_of([]) == 0
expect count_of([(0, 10), (0, 10), (0, 10)]) == 10
expect count_of([(5, 15), (0, 10)]) == 15
expect count_of([(0, 100), (10, 20), (30, 40)]) == 100
expect count_of([(20, 30), (0, 10), (10, 20)]) == 30
expect count_of([(0, 10), (11, 20)]) == 19
expect count_of([(1, 2), (0, Int.max_value())]) == Int.max_value()

test "agrees with a set of single bytes" (writes: List<(u8, u8, Bool)>) {
  var set = ByteSet.new(), model = Set<Int>()
  for (offset, extra, should_count) in writes {
    extent = Extent { start: offset, end: Int(offset) + extra % 16 + 1 }
    set.add(extent)
    for byte in extent.start..extent.end { model.add(byte) }
    if should_count { expect set.count() == model.size }
  }

  expect set.count() == model.size
}

test "overwrites don't pile up in memory" {
  var set = ByteSet.new()
  for n in 0..50_000 {
    start = n * 7 % 3000 * 10
    set.add(Extent { start, end: start + 5 })
    expect set.extents.size <= 6000
  }

  expect set.count() == 3000 * 5
}
