import ./units { day, hour, max_time, second }

const minute = 60 * second

// It copies every hour, over links that send 1 and 1,000 bytes a second.
fn hourly() -> Config {
  Config { start: 0, intervals: [hour], bits_per_second: [8, 8000] }
}

fn write_at(time: Int, length: Int = 1000, offset: Int = 0) -> Write {
  Write { time, disk: 0, offset, length }
}

test "a byte that's overwritten many times in an interval is sent once" {
  var sizer = Sizer.new(Config { ..hourly(), intervals: [minute, hour] })
  expect sizer.push(List.filled_by(3600, n => write_at(n * second))).is_empty()
  [today] = sizer.advance(day) else panic("one day has ended")
  expect today.written_bytes == 3_600_000
  expect today.comparisons.map(it => it.changed_bytes) == [60_000, 1000]
  expect today.comparisons.map(it => it.links[1].sent_bytes) == [60_000, 1000]
  expect today.comparisons.map(it => it.links[1].worst.lag) == [minute + second, hour + second]
}

test "unsent work carries across midnight, through a day with no writes" {
  var sizer = Sizer.new(hourly())
  _ = sizer.push([write_at(22 * hour, 100_000)])
  slow = sizer.advance(4 * day).map(it => it.comparisons[0].links[0])
  expect slow.map(it => it.carried_bytes) == [0, 96_400, 10_000, 0]
  expect slow.map(it => it.sent_bytes) == [3600, 86_400, 10_000, 0]
  expect slow.map(it => it.unsent_bytes) == [96_400, 10_000, 0, 0]
  expect slow.map(it => it.worst.lag) == [2 * hour, 26 * hour, hour + 100_000 * second, 0]
  expect slow.map(it => it.worst.bursts.sum(burst => burst.bytes)) == [100_000, 100_000, 100_000, 0]
}

test "a day ends at local midnight, and a write at midnight is in the next" {
  var sizer = Sizer.new(Config { ..hourly(), start: 10 * hour, utc_offset: 2 * hour })
  expect sizer.push([write_at(22 * hour - 1, 5)]).is_empty()
  days = sizer.push([write_at(22 * hour, 7), write_at(46 * hour, 9)])
  expect days.map(it => (it.start / hour, it.end / hour, it.written_bytes))
    == [(10, 22, 5), (22, 46, 7)]
}

test "an empty write moves time on, and starts no lag" {
  var sizer = Sizer.new(hourly())
  [today] = sizer.push([write_at(0, 0), write_at(day, 0)]) else panic("one day has ended")
  expect today.comparisons[0].links[0].worst.lag == 0
}

test "one bad write refuses the whole push" {
  max = Int.max_value()
  (bad, reason) = each(
    (write_at(-1), Reason.bad_time),
    (write_at(max_time), Reason.bad_time),
    (write_at(day - 1), Reason.out_of_order),
    (write_at(367 * day + 1), Reason.gap_too_long),
    (write_at(day, -1), Reason.bad_range),
    (write_at(day, 1, -1), Reason.bad_range),
    (write_at(day, 1, max), Reason.bad_range),
    (write_at(day, max - 1999), Reason.too_many_bytes),
  )

  var sizer = Sizer.new(hourly())
  _ = sizer.push([write_at(0)])
  _ = sizer.push([write_at(day), bad]) catch refusal {
    expect refusal == Refusal { index: 1, reason }
    expect sizer.advance(2 * day).map(it => it.written_bytes) == [1000, 0]
    return
  }

  panic("the push was accepted")
}

test "time can't go back, or jump further than the longest gap" {
  var sizer = Sizer.new(Config { ..hourly(), start: hour, max_gap: day })
  expect sizer.push([write_at(hour - 1)]) fails Refusal { index: 0, reason: :out_of_order }
  expect sizer.advance(25 * hour + 1) fails :gap_too_long
  expect sizer.advance(25 * hour).size == 1
  expect sizer.advance(25 * hour - 1).is_empty() and sizer.now == 25 * hour
}

test "a write may be late by the grace, and lateness doesn't add up" {
  var sizer = Sizer.new(Config { ..hourly(), start: hour, grace: 2 * second })
  _ = sizer.push([write_at(hour + second)])
  expect sizer.push([write_at(hour - 1)]) fails Refusal { index: 0, reason: :out_of_order }
  writes = [4, 3, 2, 1].map(n => write_at(2 * hour + n * second))
  expect sizer.push(writes) fails Refusal { index: 3, reason: :out_of_order }
  _ = sizer.push(writes[..3])
  too_late = 2 * hour + 2 * second - 1
  expect sizer.advance(too_late).is_empty()
  expect sizer.push([write_at(too_late)]) fails Refusal { index: 0, reason: :out_of_order }
  _ = sizer.advance(2 * hour + 3 * second)
  expect sizer.push([writes[2]]) fails Refusal { index: 0, reason: :out_of_order }
  _ = sizer.push([writes[1]])
  expect sizer.flush().end == 2 * hour + 4 * second
}

test "a day waits out the grace, or for an advance, and a late write counts in it" {
  var sizer = Sizer.new(Config { ..hourly(), grace: minute })
  expect sizer.push([write_at(day + minute - 1, 5), write_at(day - 1, 7)]).is_empty()
  expect sizer.advance(day - 1).is_empty()
  days = if each(true, false) {
    sizer.advance(day)
  } else {
    sizer.push([write_at(day + minute, 0)])
  }

  expect days.map(it => (it.end, it.written_bytes)) == [(day, 7)]
  final = sizer.flush()
  expect final.days.is_empty() and final.last_day?.written_bytes == 5
}

test "the flush reports the days that were still waiting" {
  var sizer = Sizer.new(Config { ..hourly(), grace: each(3 * day, Int.max_value()) })
  expect sizer.push([write_at(3 * day, 0), write_at(2 * day, 5), write_at(0, 7)]).is_empty()
  final = sizer.flush()
  expect final.days.map(it => (it.end / day, it.written_bytes)) == [(1, 7), (2, 0), (3, 5)]
  expect final.last_day is none and final.end == 3 * day
}

test "a write that's waiting counts toward the study's total bytes" {
  var sizer = Sizer.new(Config { ..hourly(), grace: day })
  _ = sizer.push([write_at(hour, Int.max_value())])
  expect sizer.push([write_at(minute, 1)]) fails Refusal { index: 0, reason: :too_many_bytes }
}

test "the final flush reports the unfinished day, and what's unsent" {
  var sizer = Sizer.new(hourly())
  _ = sizer.push([write_at(22 * hour, 100_000), write_at(25 * hour + minute, 2000)])
  final = sizer.flush()
  today = final.last_day else panic("the day has begun")
  expect (today.start, today.end, final.end) == (day, 25 * hour + minute, 25 * hour + minute)
  expect today.comparisons[0].links.map(it => it.unsent_bytes) == [94_740, 2000]
  links = final.backlogs[0].links
  expect links.map(it => it.unsent_bytes) == [94_740, 2000]
  expect links[0].drain_time == 94_740 * second and links[1].drain_time == 59 * minute + 2 * second
  expect links.map(it => it.worst.lag) == [hour + 100_000 * second, 59 * minute + 2 * second]
}

test "a flush at midnight has no last day, unless something was written then" {
  length = each(0, 1)
  var sizer = Sizer.new(hourly())
  _ = sizer.push([write_at(day - 1), write_at(day, length)])
  final = sizer.flush()
  expect (final.last_day is none) == (length == 0)
  expect final.backlogs[0].links.map(it => it.unsent_bytes) == [1000 + length, 1000 + length]
}

test "a study with no writes leaves nothing" {
  links = Sizer.new(hourly()).flush().backlogs[0].links
  expect links.size == 2
  expect links.all(it => it.unsent_bytes == 0 and it.drain_time == 0 and it.worst.lag == 0)
}

test "the most extreme study is reported, with no drain time for a link that would never finish" {
  max = Int.max_value()
  var sizer = Sizer.new(Config {
    start: max_time - 2 * day,
    utc_offset: each(1 - day, day - 1),
    intervals: [each(1, max_time)],
    bits_per_second: [1, max],
    max_bursts: max,
    max_gap: max,
  })

  _ = sizer.push([write_at(max_time - 1, max)])
  links = sizer.flush().backlogs[0].links
  expect links.map(it => it.unsent_bytes) == [max, max]
  expect links.map(it => it.drain_time is none) == [true, false]
  expect links[0].worst.at == max
}

expect Sizer.new(Config { ..hourly(), intervals: [0] }) fails :intervals
