import ./units { max_time, second }

// A step is a byte a second.
const usual = Terms { interval: 10 * second, max_bursts: 3, limit: 30 * second, step: 8 }

// The batch of the nth interval, written as that begins.
fn nth(n: Int, bytes: Int) -> Batch {
  time = n * 10 * second
  Batch { first_write: time, last_write: time, cut: time + 10 * second, bytes }
}

test "a backlog needs more speed than any of its batches" {
  var search = Search.new(usual)

  // 72 would just do for all three, if each sending time weren't rounded up.
  for n, speed in [48, 64, 80] {
    search.add(nth(n, 120))
    expect search.need_so_far(none) == :speed(speed)
  }
}

test "an open interval counts, and may still grow" {
  var search = Search.new(usual)
  expect search.need_so_far(nth(0, 100)) == :speed(40)
  search.add(nth(0, 100))
  expect search.need_so_far(nth(5, 101)) == :speed(48)
  expect search.finish(nth(5, 110)).1.map(it => it.bytes) == [110]
}

test "the bursts named are those since the slower link was idle" {
  var search = Search.new(usual)
  for n, bytes in [55, 1, 80, 30, 115] { search.add(nth(n, bytes)) }
  (need, bursts) = search.finish(none)
  expect need == :speed(48)
  expect bursts.map(it => (it.bytes, it.excess_bytes)) == [(115, 65), (80, 30)]
}

test "a speed is impossible only if no multiple of the step fits in an Int" {
  max = Int.max_value()
  (bytes, step, need) = each(
    (max, 1, Need.speed(max)),
    (max, max, Need.speed(max)),
    (max, 2, Need.impossible),
    (max - 1, 2, Need.speed(max - 1)),
  )

  // There are 8 seconds in which to send, so it takes a bit a second for each byte.
  (found, bursts) = Search.new(Terms { ..usual, limit: 18 * second, step }).finish(nth(0, bytes))
  expect found == need
  expect bursts.is_empty() == (need is :impossible or step == max)
}

test "no later batch makes an impossible limit possible, and none is kept" {
  var search = Search.new(Terms { ..usual, limit: 10 * second })
  search.add(Batch { ..nth(0, 100), first_write: 5 * second })
  expect search.need_so_far(none) == :speed(160)
  for n in 1..9 { search.add(nth(n, 1)) }
  expect search.need_so_far(none) == :impossible
  expect search.bursts.is_empty() and search.kept.is_empty()
}

expect Search.new(Terms { ..usual, interval: second, limit: max_time, step: 1 }).finish(nth(0, 1)).0
  == :speed(1)
