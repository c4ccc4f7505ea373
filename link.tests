fn terms_for(interval: Int) -> Terms { Terms { interval, max_bursts: 3, limit: 0, step: 1 } }

// It sends a byte a second, and its interval is 10 seconds.
fn slow_link() -> Link { Link.new(terms_for(10 * second), 8, start: 0) }

// Each batch is its first write and its cut in seconds, and its bytes.
fn queue_of(batches: [(Int, Int, Int)]) -> Queue {
  var queue = Queue.new()
  for (first, cut, bytes) in batches {
    time = first * second
    queue.put(Batch { first_write: time, last_write: time, cut: cut * second, bytes })
  }

  queue
}

fn LinkReport.bytes(self) -> (Int, Int, Int) { (@carried_bytes, @sent_bytes, @unsent_bytes) }
fn LinkReport.peak(self) -> (Int, Int) { (@worst.lag / second, @worst.at / second) }

test "a lag runs from a batch's first write until all of it has arrived" {
  var link = slow_link()
  report = link.run(queue_of([(3, 10, 5)]), 100 * second)
  expect report.bytes() == (0, 5, 0)
  expect report.peak() == (12, 15)
}

test "a batch waits for the one before it" {
  var link = slow_link()
  expect link.run(queue_of([(9, 10, 25), (10, 20, 5)]), 100 * second).peak() == (30, 40)
}

test "unsent work and its lag carry into the next period" {
  queue = queue_of([(3, 10, 150), (95, 100, 10)])
  var link = slow_link()
  first = link.run(queue, 100 * second)
  expect first.bytes() == (0, 90, 70) and first.peak() == (97, 100)
  next = link.run(queue, 200 * second)
  expect next.bytes() == (70, 70, 0) and next.peak() == (157, 160)
  last = link.run(queue, 300 * second)
  expect last.bytes() == (0, 0, 0) and last.peak() == (0, 0)
}

test "a batch that arrives just as a period ends belongs to that period" {
  queue = queue_of([(0, 10, 90)])
  var link = slow_link()
  expect link.run(queue, 100 * second).bytes() == (0, 90, 0)
  expect link.run(queue, 200 * second).peak() == (0, 0)
}

test "delivering batches before a report doesn't change it" {
  queue = queue_of([(3, 10, 25), (12, 20, 15), (55, 60, 5), (65, 70, 45)])
  var early = slow_link(), late = slow_link()
  early.deliver(queue, each(0, 35, 50, 65, 100) * second)
  expect early.run(queue, 100 * second) == late.run(queue, 100 * second)
  expect early.run(queue, 200 * second) == late.run(queue, 200 * second)
}

test "an open interval is unsent, and may still grow" {
  var queue = queue_of([(90, 120, 5)]), link = slow_link()
  expect link.run(queue, 100 * second).bytes() == (0, 0, 5)
  queue.put(Batch { ..queue.batch(0), bytes: 8 })
  expect link.run(queue, 200 * second).bytes() == (5, 8, 0)
}

test "a link keeps its place when earlier batches are dropped" {
  var queue = queue_of([(0, 10, 5), (80, 90, 30)]), link = slow_link()
  _ = link.run(queue, 100 * second)
  queue.drop_before(link.next)
  expect link.run(queue, 200 * second).bytes() == (20, 20, 0)
}

test "a burst is still blamed in the next period, and only once" {
  queue = queue_of([(3, 10, 50), (12, 20, 100), (95, 100, 10)])
  burst = Burst { first_write: 3 * second, last_write: 12 * second, bytes: 150, excess_bytes: 130 }
  var link = slow_link()
  expect link.run(queue, 100 * second).worst.bursts == [burst]
  expect link.run(queue, 200 * second).worst.bursts == [burst]
}

test "the largest batch fits at any speed" {
  var link = Link.new(terms_for(second), each(1, Int.max_value()), start: 0)
  report = link.run(queue_of([(0, 1, Int.max_value())]), Int.max_value())
  expect report.sent_bytes + report.unsent_bytes == Int.max_value()
}

expect send_time(1, 1_000_000_000) == 1
expect send_time(125, 1_000_000_000) == 1
expect send_time(126, 1_000_000_000) == 2
