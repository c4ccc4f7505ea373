import ./units { second }

// Its intervals are 10 seconds, and its links send 1 and 100 bytes a second.
fn schedule_from(origin: Int) -> Schedule {
  terms = Terms { interval: 10 * second, max_bursts: 3, limit: 0, step: 1 }
  Schedule.new(terms, [8, 800], origin, start: 0)
}

fn Schedule.write(edit self, time: Time, start: Int, end: Int) {
  @add(time, 0, Extent { start, end })
}

test "a byte counts once in each interval that writes it" {
  var schedule = schedule_from(0)
  for time in [0, 1, 10 * second - 1, 10 * second, 15 * second] { schedule.write(time, 0, 100) }
  expect schedule.report(100 * second).changed_bytes == 200
}

test "intervals are counted from the origin" {
  var schedule = schedule_from(-3 * second)
  schedule.write(6 * second, 0, 100)
  schedule.write(7 * second, 0, 100)
  comparison = schedule.report(100 * second)
  expect comparison.changed_bytes == 200
  expect comparison.links.map(link => link.worst.lag / second) == [94, 11]
}

test "a byte counts once in an interval that spans a report" {
  var schedule = schedule_from(0)
  schedule.write(2 * second, 0, 100)
  before = schedule.report(5 * second)
  expect before.changed_bytes == 100 and before.links[1].unsent_bytes == 100
  schedule.write(6 * second, 50, 120)
  after = schedule.report(20 * second)
  expect after.changed_bytes == 20
  expect after.links.map(link => link.sent_bytes) == [10, 120]
}

test "a delivered batch isn't queued again" {
  var schedule = schedule_from(0)
  schedule.write(0, 0, 5)
  expect schedule.report(20 * second).changed_bytes == 5
  expect schedule.report(40 * second).changed_bytes == 0
  schedule.write(40 * second, 0, 5)
  expect schedule.report(60 * second).links.map(link => link.sent_bytes) == [5, 5]
}
