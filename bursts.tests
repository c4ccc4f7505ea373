// The link sends 100 bytes in an interval of 10. Each batch is its cut, its bytes, and whether it
// waited. Each burst is its first write, its last write, its bytes and its excess.
fn bursts_of(
  batches: [(Int, Int, Bool)],
  max_bursts: BurstLimit = 3,
) -> List<(Int, Int, Int, Int)> {
  var pileup = Pileup.new(10, 100, max_bursts)
  for (cut, bytes, has_waited) in batches {
    pileup.add(Batch { first_write: cut - 9, last_write: cut - 2, cut, bytes }, has_waited)
  }

  pileup.mark()
  pileup.take_marked().map(b => (b.first_write, b.last_write, b.bytes, b.excess_bytes))
}

test "a link that keeps up blames only the interval that it's copying" {
  expect bursts_of([(10, 100, false), (20, 60, false)]) == [(11, 18, 60, 0)]
}

test "adjacent heavy intervals are one burst, and a light one after them isn't blamed" {
  expect bursts_of([(10, 300, false), (20, 101, true), (30, 100, true)]) == [(1, 18, 401, 201)]
}

test "a light or empty interval ends a burst" {
  batches = [(10, 500, false), (20, 9, true), (30, 900, true), (50, 500, true)]
  expect bursts_of(batches) == [(21, 28, 900, 800), (1, 8, 500, 400), (41, 48, 500, 400)]
  expect bursts_of(batches, 1) == [(21, 28, 900, 800)]
}

test "a burst that starts small can grow into the largest" {
  batches = [(10, 500, false), (30, 101, true), (40, 500, true)]
  expect bursts_of(batches, 1) == [(21, 38, 601, 401)]
}

test "bursts that the link has recovered from are forgotten" {
  batches = [(10, 900, false), (30, 200, true), (200, 150, false)]
  expect bursts_of(batches) == [(191, 198, 150, 50)]
}

test "a mark keeps its bursts, while later ones grow, are cut back or are forgotten" {
  var pileup = Pileup.new(10, 100, 2)
  for n, bytes in [300, 500, 400] {
    pileup.add(Batch { first_write: n, last_write: n, cut: 20 * n, bytes }, n > 0)
  }

  pileup.mark()
  (step, has_waited) = each((10, true), (20, true), (20, false))
  for n in 1..20 {
    pileup.add(
      Batch { first_write: 40, last_write: 40, cut: 40 + step * n, bytes: 900 },
      has_waited,
    )
    expect pileup.earlier.size <= 4
  }

  expect pileup.take_marked().map(burst => burst.bytes) == [500, 400]
  expect pileup.take_marked() == []
}
