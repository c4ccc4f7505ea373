// Tries the rules in NOTES.md on studies with awkward numbers, where times and bytes are rounded.

import random
import ../config { Config }
import ../linksizer { Reason, Refusal, Sizer }
import ../reports { Day, Final }
import ../writes { Write }
import ../units { day, second }

type Pause = Int where 0 <= it <= day
type Length = Int where 1 <= it <= 2 * day
type Rate = Int where 1 <= it <= 100_000_000
type UtcOffset = Int where -day < it < day

data Step { pause: Pause, disk: Bool, offset: u32, length: u32 }

data Study {
  utc_offset: UtcOffset,
  interval: Length,
  speeds: [Rate; 3],
  steps: List<Step>,
  limit: Pause,
  speed_step: Rate,
}

fn Study.sizer(self) -> Sizer {
  bits_per_second = @speeds.map(speed => Int(speed))
  Sizer.new(Config {
    start: 0,
    utc_offset: @utc_offset,
    intervals: [@interval],
    bits_per_second,
    limit: @limit,
    step: @speed_step,
  })
}

fn Study.writes(self) -> List<Write> {
  var writes = List<Write>(), time = 0
  for step in @steps {
    time += step.pause
    writes.push(Write { time, disk: Int(step.disk), offset: step.offset, length: step.length })
  }

  writes
}

fn finish(take sizer: Sizer, take days: List<Day>) -> (List<Day>, Final) {
  final = sizer.flush()
  days.extend(final.days)
  if final.last_day is some(last) { days.push(last) }
  (days, final)
}

fn Study.run(self) -> (List<Day>, Final) {
  var sizer = @sizer()
  days = sizer.push(@writes())
  finish(sizer, days)
}

test "a faster link never shows a worse lag" (study: Study) {
  (days, final) = study.run()
  for a, fast in study.speeds {
    for b, slow in study.speeds {
      if fast < slow { continue }
      for report in days {
        links = report.comparisons[0].links
        expect links[a].worst.lag <= links[b].worst.lag
        expect links[a].unsent_bytes <= links[b].unsent_bytes
      }

      expect final.backlogs[0].links[a].worst.lag <= final.backlogs[0].links[b].worst.lag
    }
  }
}

test "no work is lost or made up, and no link beats its speed" (study: Study) {
  (days, final) = study.run()
  expect days.sum(it => it.written_bytes) == study.steps.sum(it => Int(it.length))
  for column, speed in study.speeds {
    var unsent = 0
    for report in days {
      changed = report.comparisons[0].changed_bytes
      link = report.comparisons[0].links[column]
      expect 0 <= changed <= report.written_bytes
      expect link.carried_bytes == unsent
      unsent += changed - link.sent_bytes
      expect link.unsent_bytes == unsent and unsent >= 0

      // A byte that's in flight at midnight counts on the day that it arrives.
      most = i128(report.end - report.start) * speed / (8 * second) + 1
      expect 0 <= link.sent_bytes <= most
      if unsent > 0 and report.end < final.end { expect link.worst.lag > 0 }
      expect link.worst.bursts.is_empty() == (link.worst.lag == 0)
    }

    leftover = final.backlogs[0].links[column]
    expect leftover.unsent_bytes == unsent
    expect (leftover.worst.lag > 0) == (unsent > 0)
  }
}

test "reports don't depend on how the writes are split into calls" (study: Study, size: u8) {
  var sizer = study.sizer(), days = List<Day>()
  for chunk in study.writes().chunks(size % 3 + 1) {
    days.append(sizer.advance(chunk[0].time))
    expect sizer.push(chunk + [Write { ..chunk[0], length: -1 }]) fails _
    days.append(sizer.push(chunk))
  }

  expect finish(sizer, days) == study.run()
}

// These count quarters of a day, so that times often tie, or fall on an edge or a midnight.
type Quarters = Int where 0 <= it <= 6
type Shift = Int where -7 <= it <= 7
type Nudge = Int where -1 <= it <= 1

const quarter = day / 4

// A time that's near the latest one given.
data Near { shift: Shift, nudge: Nudge }

fn Near.time(self, latest: Int) -> Int { latest + @shift * quarter + @nudge }

type Call = push(List<(Near, u8)>) | advance(Near)

// Every time that the agent has given, and those of them that it advanced to.
data Given { times: List<Int> = [], advances: List<Int> = [] }

fn Given.latest(self, config: Config) -> Int { @times.max() else config.start }

fn Given.fault(self, config: Config, time: Int) -> Reason? {
  if time < config.start or @advances.any(it => time < it) { return :out_of_order }
  if @times.any(it => it - time > config.grace) { return :out_of_order }
  if time - @latest(config) > config.max_gap { :gap_too_long } else { none }
}

test "a call is refused just by the rules, and what's accepted counts as if it came in order" (
  grace: Quarters,
  interval: Length,
  calls: List<Call>,
) {
  config = Config {
    start: 9 * day + quarter,
    intervals: [interval],
    bits_per_second: [1],
    max_gap: 6 * quarter,
    limit: day,
    step: 1,
    grace: grace * quarter,
  }

  var sizer = Sizer.new(config), days = List<Day>(), given = Given {}, accepted = List<Write>()
  for call in calls {
    match call {
      :advance(near) => {
        time = near.time(given.latest(config))
        match given.fault(config, time) {
          some(:out_of_order) => expect sizer.advance(time).is_empty()
          some(reason) => expect sizer.advance(time) fails found and found == reason
          none => {
            days.append(sizer.advance(time))
            given.times.push(time)
            given.advances.push(time)
          }
        }
      }
      :push(items) => {
        var after = copy given, writes = List<Write>(), refusal: Refusal? = none
        for index, (near, length) in items {
          time = near.time(after.latest(config))
          writes.push(Write { time, disk: 0, offset: index, length })
          if refusal is none and after.fault(config, time) is some(reason) {
            refusal = Refusal { index, reason }
          }

          if refusal is none { after.times.push(time) }
        }

        if refusal is some(expected) {
          expect sizer.push(writes) fails found and found == expected
          writes.truncate(expected.index)
        }

        days.append(sizer.push(writes))
        accepted.append(writes)
        given = after
      }
    }

    // A day is reported just when its last microsecond can no longer be written to.
    midnight = (10 + days.size) * day
    expect given.fault(config, midnight - 1) != :out_of_order
    if days.size > 0 {
      expect given.fault(config, midnight - day - 1) == :out_of_order
    }
  }

  var in_order = Sizer.new(Config { ..config, grace: 0, max_gap: Int.max_value() })
  var expected_days = in_order.push(accepted.reversed().sorted_by(it => it.time))
  expected_days.append(in_order.advance(given.latest(config)))
  (all_days, final) = finish(sizer, days)
  expect (all_days, Final { ..final, days: [] }) == finish(in_order, expected_days)
}

// The worst lag that any report shows for each link.
fn worst_lags(config: Config, writes: [Write]) -> List<Int> {
  var sizer = Sizer.new(config)
  pushed = sizer.push(writes)
  (days, final) = finish(sizer, pushed)
  var lags = final.backlogs[0].links.map(it => it.worst.lag)
  for report in days {
    for column, link in report.comparisons[0].links {
      lags[column] = max(lags[column], link.worst.lag)
    }
  }

  lags
}

// Studies each day's writes so far again, with that day's needed speed and one step slower listed.
fn check_needs(config: Config, writes: [Write]) {
  var sizer = Sizer.new(config)
  pushed = sizer.push(writes)
  (days, final) = finish(sizer, pushed)
  if days.last() is some(last) {
    expect last.comparisons[0].needed == final.backlogs[0].needed
  }

  for number, report in days {
    seen = writes.filter(it => it.time < report.end or number == days.size - 1)
    :speed(speed) = report.comparisons[0].needed else {
      fastest = Int.max_value() / config.step * config.step
      expect worst_lags(Config { ..config, bits_per_second: [fastest] }, seen)[0] > config.limit
      continue
    }

    bits_per_second = [speed, speed - config.step].filter(it => it > 0)
    lags = worst_lags(Config { ..config, bits_per_second, limit: 0 }, seen)
    expect speed % config.step == 0 and lags[0] <= config.limit
    expect lags[1..].all(lag => lag > config.limit)
  }
}

test "the needed speed is exact" (study: Study) {
  config = Config {
    start: 0,
    utc_offset: study.utc_offset,
    intervals: [study.interval],
    bits_per_second: [1],
    limit: study.limit + each(1, study.interval),
    step: each(1, study.speed_step),
  }

  check_needs(config, study.writes())
}

// The writes are so large that a microsecond of rounding is worth from none to millions of steps.
test "the needed speed is exact over a backlog of many days" {
  var rng = random.new(each(0..3))
  (interval, size) = (each(day / 8, day / 7 + 1, day * 3 / 2), each(1 << 42, 1 << 44, 1 << 54))
  writes = List.filled_by(50, n => Write {
    time: n * interval + rng.below(second),
    disk: 0,
    offset: 0,
    length: size + rng.below(size / 50 * (n + 1)),
  })

  limit = each(3, 20) * interval
  check_needs(
    Config { start: 0, intervals: [interval], bits_per_second: [1], limit, step: 1 },
    writes,
  )
}

test "a faster link never shows more time over the limit" (study: Study) {
  (days, final) = study.run()
  for a, fast in study.speeds {
    for b, slow in study.speeds {
      if fast < slow { continue }
      expect days.all(
        it => it.comparisons[0].links[a].time_over <= it.comparisons[0].links[b].time_over
      )
      totals = final.backlogs[0].links.map(it => it.breaches)
      expect totals[a].time_over <= totals[b].time_over
      expect totals[a].drain_time_over <= totals[b].drain_time_over
    }
  }
}

test "the days' times over the limit, and the drain's, add up" (study: Study) {
  (days, final) = study.run()
  for column, leftover in final.backlogs[0].links {
    var time_over = leftover.breaches.drain_time_over
    for report in days {
      link = report.comparisons[0].links[column]
      expect 0 <= link.time_over <= report.end - report.start
      time_over += link.time_over
    }

    expect time_over == leftover.breaches.time_over
  }
}
