// Compares whole studies with a slow model, which steps through time and keeps a set of blocks for
// each interval.

import random
import ../breaches { Breach }
import ../bursts { Burst }
import ../config { Config }
import ../link { Breaches, Leftover, LinkReport, Peak }
import ../linksizer { Sizer }
import ../need { Need }
import ../reports { Day, Final }
import ../writes { Write }

const day = 86_400_000_000

// The model's units, as microseconds in a tick and bytes in a block. A coarse study lasts for days,
// and a block takes a whole number of ticks at each speed. A fine one crosses at most one midnight,
// and its sending times, capacities and bytes in flight all have to be rounded.
table Scale | tick: Int   | block_size: Int | speeds: [Int; 4] {
  coarse    | 600_000_000 | 450             | [2, 1, 6, 3]
  fine      | 1           | 1               | [3_000_000, 1_700_001, 23_456_789, 8_000_000]
}

type Small = Int where 0 <= it <= 12
type IntervalTicks = Int where 1 <= it <= 200
type TicksToMidnight = Int where 1 <= it <= 144
type UtcOffset = Int where -day < it < day
type LimitTicks = Int where 0 <= it <= 300
type Bit = Int where 0 <= it < 63

data Step {
  pause: Small,
  is_long_pause: Bool,
  is_second_disk: Bool,
  block: Small,
  blocks: Small,
  delay: LimitTicks = 0,  // How long the write takes to reach the agent, if the grace is that long.
}

data Setup {
  scale: Scale,
  utc_offset: UtcOffset,
  to_midnight: TicksToMidnight,
  intervals: [IntervalTicks; 3],
  disk_bit: Bit,  // The two disks' numbers differ in just this bit.
  limit: LimitTicks,
  step_halvings: Small,
  grace: LimitTicks = 0,
}

// The model's times are in ticks, from the start of the study. This converts one for the library.
fn Setup.time(self, at: Int) -> Int { 3 * day - @utc_offset + (at - @to_midnight) * @scale.tick }

// The ticks from the local midnight before the start.
fn Setup.since_midnight(self, at: Int) -> Int { at + day / @scale.tick - @to_midnight }

fn Setup.day_number(self, at: Int) -> Int { @since_midnight(at) / (day / @scale.tick) }

data Event { at: Int, comes_at: Int, disk: Int, block: Int, blocks: Int }
data Window { first: Int, last: Int, end: Int, bytes: Int }

// What happened in one tick. `oldest` is the end of the oldest window that the copy lacked.
data Sample { sent: Int, lag: Int, oldest: Int }

fn Setup.windows(self, events: [Event], interval: Int) -> List<Window> {
  var windows = List<Window>()
  groups = events.filter(it => it.blocks > 0).group_by(it => @since_midnight(it.at) / interval)
  for number, group in groups {
    blocks = Set.of(group.flat_map(it => List.filled_by(it.blocks, n => (it.disk, it.block + n))))
    windows.push(Window {
      first: group[0].at,
      last: group[group.size - 1].at,
      end: (number + 1) * interval - @since_midnight(0),
      bytes: blocks.size * @scale.block_size,
    })
  }

  windows
}

// The whole bytes that a link sends in some ticks.
fn Setup.bytes_in(self, ticks: Int, speed: Int) -> Int { ticks * @scale.tick * speed / 8_000_000 }

// Returns a sample for each tick, until everything is sent.
fn Setup.replay(self, windows: [Window], speed: Int) -> List<Sample> {
  var samples = List<Sample>()
  for window in windows {
    var arrived = 0, busy_ticks = 0
    while arrived < window.bytes {
      now = samples.size
      if now >= window.end { busy_ticks += 1 }
      sent = min(@bytes_in(busy_ticks, speed), window.bytes) - arrived
      arrived += sent
      samples.push(Sample { sent, lag: max(now + 1 - window.first, 0), oldest: window.end })
    }
  }

  samples
}

data Model { setup: Setup, interval: Int, speed: Int, samples: List<Sample> }

fn Model.between(self, from: Int, to: Int) -> [Sample] {
  @samples[min(from, @samples.size)..min(to, @samples.size)]
}

fn Model.unsent(self, at: Int, seen: [Window]) -> Int {
  seen.sum(it => it.bytes) - @between(0, at).sum(it => it.sent)
}

fn Model.peak(self, from: Int, to: Int, seen: [Window]) -> Peak {
  // Each sample has the lag at the end of its tick. A period of no length has only its first
  // instant.
  samples =
    @between(from, from + 1).map(it => Sample { ..it, lag: it.lag - 1 }) + @between(from, to)
  lag = samples.map(it => it.lag).max() else return Peak {}
  if lag <= 0 { return Peak {} }
  at = samples.find_where(it => it.lag == lag) else panic("the maximum is one of them")
  bursts = @bursts(seen.filter(it => it.end <= samples[at].oldest))
  Peak { lag: lag * @setup.scale.tick, at: @setup.time(from + at), bursts }
}

// Whether the lag is over the limit during a tick.
fn Model.is_over(self, at: Int) -> Bool {
  @setup.limit > 0 and @samples.get(at) is some(sample) and sample.lag > @setup.limit
}

fn Model.time_over(self, from: Int, to: Int) -> Int {
  var ticks = 0
  for at in from..to { ticks += Int(@is_over(at)) }
  ticks * @setup.scale.tick
}

// The breaches that begin between two ticks.
fn Model.breaches(self, from: Int, to: Int) -> List<Breach> {
  var breaches = List<Breach>()
  for at in from..to {
    if not @is_over(at) or @is_over(at - 1) { continue }
    var end = at
    while @is_over(end) { end += 1 }
    breaches.push(Breach { start: @setup.time(at), end: @setup.time(end) })
  }

  breaches
}

// Returns the two worst bursts behind the last of the windows.
fn Model.bursts(self, windows: [Window]) -> List<Burst> {
  var first = windows.size - 1
  while @samples[windows[first].end].oldest < windows[first].end { first -= 1 }
  @setup.bursts(windows[first..], @interval, @speed)
}

// The same, for windows between which the link was never idle.
fn Setup.bursts(self, windows: [Window], interval: Int, speed: Int) -> List<Burst> {
  capacity = @bytes_in(interval, speed)
  var runs = List<List<Window>>()
  for at in 0..windows.size {
    if at > 0 and windows[at].bytes <= capacity { continue }
    is_adjacent = at > 0 and windows[at].end == windows[at - 1].end + interval
    if not is_adjacent or windows[at - 1].bytes <= capacity { runs.push([]) }
    runs[runs.size - 1].push(windows[at])
  }

  bursts = runs.map(run => Burst {
    first_write: @time(run[0].first),
    last_write: @time(run[run.size - 1].last),
    bytes: run.sum(it => it.bytes),
    excess_bytes: run.sum(it => max(it.bytes - capacity, 0)),
  })

  bursts.sorted_by(it => -it.excess_bytes).first_items(2)
}

// The step runs from more than most studies need, to far less.
fn Setup.step(self) -> Int { max(@scale.speeds[2] >> (2 * @step_halvings), 1) }

// Returns the windows from when a link was last idle to the first that's late, or none if none is.
// Most speeds don't send a block in whole ticks, so this works in microseconds.
fn Setup.late_pileup(self, windows: [Window], speed: Int) -> List<Window>? {
  var pileup = List<Window>(), now = 0
  for window in windows {
    if now <= @time(window.end) {
      pileup.clear()
      now = @time(window.end)
    }

    pileup.push(window)
    now += (8_000_000 * window.bytes).ceil_div(speed)
    if now > @time(window.first + @limit) { return pileup }
  }

  none
}

// Checks a needed speed, and returns the bursts that force it.
fn Setup.check_need(self, need: Need, windows: [Window], interval: Int) -> List<Burst> {
  expect (need is :no_limit) == (@limit == 0)
  if need is :impossible { expect windows.any(it => it.end >= it.first + @limit) }
  :speed(speed) = need else return []
  expect speed > 0 and speed % @step() == 0 and @late_pileup(windows, speed) is none
  if speed == @step() { return [] }
  pileup = @late_pileup(windows, speed - @step()) else panic("a slower link would do")
  @bursts(pileup, interval, speed - @step())
}

// Checks a keep-up speed, for a study of some ticks.
fn Setup.check_keep_up(self, need: Need, windows: [Window], ticks: Int) {
  if @limit == 0 {
    expect need is :no_limit
    return
  }

  :speed(speed) = need else panic("some speed would do")
  bytes = windows.sum(it => it.bytes)
  expect speed > 0 and speed % @step() == 0 and @bytes_in(ticks, speed) >= bytes
  expect speed == @step() or @bytes_in(ticks, speed - @step()) < bytes
}

fn check_study(setup: Setup, steps: [Step]) {
  var events = List<Event>(), now = 0
  for step in steps {
    now += step.pause * if step.is_long_pause { 6 } else { 1 }
    disk = Int(step.is_second_disk) << setup.disk_bit
    comes_at = now + min(step.delay, setup.grace)
    events.push(Event { at: now, comes_at, disk, block: step.block, blocks: step.blocks })
  }

  scale = setup.scale
  var sizer = Sizer.new(Config {
    start: setup.time(0),
    utc_offset: setup.utc_offset,
    intervals: setup.intervals.map(ticks => ticks * scale.tick),
    bits_per_second: scale.speeds.map(speed => speed),
    max_bursts: 2,
    limit: setup.limit * scale.tick,
    step: setup.step(),
    grace: setup.grace * scale.tick,
  })

  var days = sizer.push(events.sorted_by(it => it.comes_at).map(it => Write {
    time: setup.time(it.at),
    disk: it.disk,
    offset: it.block * scale.block_size,
    length: it.blocks * scale.block_size,
  }))

  expect days.size == setup.day_number(max(now - setup.grace, 0))
  final = sizer.flush()
  days.extend(final.days)
  expect days.size == setup.day_number(now)
  if final.last_day is some(last) { days.push(last) }

  expect final.end == setup.time(now)
  expect (days.last()?.end else setup.time(0)) == final.end
  expect days.sum(it => it.written_bytes) == events.sum(it => it.blocks * scale.block_size)
  offers = final.backlogs.filter_map(it => if it.needed is :speed(speed) {
    (speed, it.interval)
  } else {
    none
  })

  expect final.recommendation.map(it => (it.bits_per_second, it.interval)) == offers.min()
  for row, interval in setup.intervals {
    for number, report in days {
      seen = setup.windows(events.filter(it => setup.day_number(it.at) <= number), interval)
      _ = setup.check_need(report.comparisons[row].needed, seen, interval)
    }

    backlog = final.backlogs[row]
    expect backlog.forced_by
      == setup.check_need(backlog.needed, setup.windows(events, interval), interval)
    setup.check_keep_up(backlog.keep_up, setup.windows(events, interval), max(now, interval))
    for column, speed in scale.speeds {
      samples = setup.replay(setup.windows(events, interval), speed)
      Model { setup, interval, speed, samples }.check(events, days, final, (row, column))
    }
  }
}

// Compares the model with the reports for one interval and one speed.
fn Model.check(self, events: [Event], days: [Day], final: Final, place: (Int, Int)) {
  (row, column) = place
  (tick, now) = (@setup.scale.tick, events.last()?.at else 0)
  var from = 0, carried = 0, changed = 0
  for number, report in days {
    to = min(now, @setup.to_midnight + number * (day / tick))
    seen = @setup.windows(events.filter(it => @setup.day_number(it.at) <= number), @interval)
    today = events.filter(it => @setup.day_number(it.at) == number)
    expect (report.start, report.end) == (@setup.time(from), @setup.time(to))
    expect report.written_bytes == today.sum(it => it.blocks * @setup.scale.block_size)

    comparison = report.comparisons[row]
    changed += comparison.changed_bytes
    expect comparison.interval == @interval * tick
    expect changed == seen.sum(it => it.bytes)
    expect comparison.links[column] == LinkReport {
      bits_per_second: @speed,
      carried_bytes: carried,
      sent_bytes: @between(from, to).sum(it => it.sent),
      unsent_bytes: @unsent(to, seen),
      worst: @peak(from, to, seen),
      time_over: @time_over(from, to),
      breaches_begun: @breaches(from, to).size,
    }

    carried = @unsent(to, seen)
    from = to
  }

  windows = @setup.windows(events, @interval)
  breaches = @breaches(0, @samples.size)
  expect final.backlogs[row].interval == @interval * tick
  expect final.backlogs[row].links[column] == Leftover {
    bits_per_second: @speed,
    unsent_bytes: @unsent(now, windows),
    drain_time: max(@samples.size - now, 0) * tick,
    worst: @peak(now, Int.max_value(), windows),
    breaches: Breaches {
      time_over: @time_over(0, @samples.size),
      drain_time_over: @time_over(now, @samples.size),
      count: breaches.size,
      longest: breaches.sorted_by(it => it.start - it.end).first() else Breach {},
    },
  }
}

test "agrees with the model" (setup: Setup, steps: List<Step>) {
  check_study(Setup { ..setup, scale: each(Scale.all), grace: each(0, setup.grace) }, steps)
}

test "agrees with the model when a study ends at midnight, with a write and a backlog" {
  step = Step { pause: 2, is_long_pause: false, is_second_disk: false, block: 0, blocks: 5 }
  scale = each(Scale.all)
  limit = each(0, 1, 2, 5)
  setup = Setup {
    scale,
    utc_offset: 0,
    to_midnight: 4,
    intervals: [1, 3, 7],
    disk_bit: 0,
    limit,
    step_halvings: 2,
  }

  check_study(setup, [step, step])
}

// Generated studies are short, and rarely have several bursts in one pileup.
test "agrees with the model over a long, busy study" {
  var rng = random.new(each(0..6))
  steps = List.filled_by(80, _ => Step {
    pause: rng.below(9),
    is_long_pause: rng.below(6) == 0,
    is_second_disk: rng.below(2) == 0,
    block: rng.below(13),
    blocks: rng.below(7),
  })

  setup = Setup {
    scale: each(Scale.all),
    utc_offset: rng.below(2 * day - 1) + 1 - day,
    to_midnight: rng.below(144) + 1,
    intervals: each([1, 144, 7], [25, 3, 200], [6, 6, 2]),
    disk_bit: 32 + rng.below(31),
    limit: each(0, 4, 12, 40, 250),
    step_halvings: rng.below(13),
  }

  check_study(setup, steps)
  late = steps.map(step => Step { ..step, delay: rng.below(200) })
  check_study(Setup { ..setup, grace: rng.below(200) }, late)
}
