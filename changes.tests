test "an overwrite counts once, and the same place on another disk counts again" {
  var changes = Changes.new(5, 60)
  changes.add(5, 1, Extent { start: 0, end: 100 })
  changes.add(6, 1, Extent { start: 50, end: 150 })
  changes.add(9, 2, Extent { start: 0, end: 100 })
  expect changes.batch() == Batch { first_write: 5, last_write: 9, cut: 60, bytes: 250 }
}

test "a byte isn't counted again after an early look at the batch" {
  var changes = Changes.new(5, 60)
  changes.add(5, 1, Extent { start: 0, end: 100 })
  expect changes.batch().bytes == 100
  changes.add(7, 1, Extent { start: 0, end: 101 })
  expect changes.batch().bytes == 101
}
