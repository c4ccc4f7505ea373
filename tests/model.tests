// Compares whole studies with a slow model, which steps through time and keeps a set of blocks for
// each interval. Its units are chosen so that nothing is rounded: a block takes a whole number of
// ticks at each speed.

import random
import ../bursts { Burst }
import ../config { Config }
import ../link { Leftover, LinkReport, Peak }
import ../linksizer { Sizer, Write }

const tick = 600_000_000  // Ten minutes.
const ticks_per_day = 144
const block_size = 450  // An hour's worth at one bit per second.
const speeds: List<Int> = [2, 1, 6, 3]

type Small = Int where 0 <= it <= 12
type IntervalTicks = Int where 1 <= it <= 200
type StartTick = Int where 0 <= it < 144

data Step { pause: Small, is_long_pause: Bool, is_second_disk: Bool, block: Small, blocks: Small }

// The model's times are in ticks, from a midnight.
data Event { at: Int, disk: Int, block: Int, blocks: Int }
data Window { first: Int, last: Int, end: Int, bytes: Int }

// What happened in one tick. `oldest` is the end of the oldest window that the copy lacked.
data Sample { sent: Int, lag: Int, oldest: Int }

fn windows_of(events: [Event], interval: Int) -> List<Window> {
  var windows = List<Window>()
  for number, group in events.filter(it => it.blocks > 0).group_by(it => it.at / interval) {
    blocks = Set.of(group.flat_map(it => List.filled_by(it.blocks, n => (it.disk, it.block + n))))
    windows.push(Window {
      first: group[0].at,
      last: group[group.size - 1].at,
      end: (number + 1) * interval,
      bytes: blocks.size * block_size,
    })
  }

  windows
}

// Returns a sample for each tick, until everything is sent.
fn replay(windows: [Window], speed: Int) -> List<Sample> {
  var samples = List<Sample>()
  for window in windows {
    var left = window.bytes
    while left > 0 {
      now = samples.size
      sent = if now >= window.end { speed * 600 / 8 } else { 0 }
      left -= sent
      samples.push(Sample { sent, lag: max(now + 1 - window.first, 0), oldest: window.end })
    }
  }

  samples
}

data Model { events: List<Event>, interval: Int, speed: Int, samples: List<Sample> }

fn Model.between(self, from: Int, to: Int) -> [Sample] {
  @samples[min(from, @samples.size)..min(to, @samples.size)]
}

fn Model.seen_by(self, count: Int) -> List<Window> { windows_of(@events[..count], @interval) }

fn Model.unsent(self, at: Int, seen: [Window]) -> Int {
  seen.sum(it => it.bytes) - @between(0, at).sum(it => it.sent)
}

fn Model.peak(self, from: Int, to: Int, seen: [Window]) -> Peak {
  // Each sample has the lag at the end of its tick. A period of no length has only its first
  // instant.
  samples =
    @between(from, from + 1).map(it => Sample { ..it, lag: it.lag - 1 }) + @between(from, to)
  lag = samples.map(it => it.lag).max() else return Peak {}
  if lag <= 0 { return Peak {} }
  at = samples.find_where(it => it.lag == lag) else panic("the maximum is one of them")
  bursts = @bursts(seen.filter(it => it.end <= samples[at].oldest))
  Peak { lag: lag * tick, at: (from + at) * tick, bursts }
}

// Returns the two worst bursts behind the last of the windows.
fn Model.bursts(self, windows: [Window]) -> List<Burst> {
  var first = windows.size - 1
  while @samples[windows[first].end].oldest < windows[first].end { first -= 1 }

  capacity = @speed * @interval * 600 / 8
  var runs = List<List<Window>>()
  for at in first..windows.size {
    if at > first and windows[at].bytes <= capacity { continue }
    is_adjacent = at > first and windows[at].end == windows[at - 1].end + @interval
    if not is_adjacent or windows[at - 1].bytes <= capacity { runs.push([]) }
    runs[runs.size - 1].push(windows[at])
  }

  bursts = runs.map(run => Burst {
    first_write: run[0].first * tick,
    last_write: run[run.size - 1].last * tick,
    bytes: run.sum(it => it.bytes),
    excess_bytes: run.sum(it => max(it.bytes - capacity, 0)),
  })

  bursts.sorted_by(it => -it.excess_bytes).first_items(2)
}

fn check_study(start: Int, interval: Int, steps: [Step]) {
  var events = List<Event>(), now = start
  for step in steps {
    now += step.pause * if step.is_long_pause { 6 } else { 1 }
    events.push(Event {
      at: now,
      disk: Int(step.is_second_disk),
      block: step.block,
      blocks: step.blocks,
    })
  }

  var sizer = Sizer.new(Config {
    start: start * tick,
    intervals: [interval * tick],
    bits_per_second: speeds,
    max_bursts: 2,
  })

  var days = sizer.push(events.map(it => Write {
    time: it.at * tick,
    disk: it.disk,
    offset: it.block * block_size,
    length: it.blocks * block_size,
  }))

  expect days.size == now / ticks_per_day
  final = sizer.flush()
  if final.last_day is some(last) { days.push(last) }

  windows = windows_of(events, interval)
  for column, speed in speeds {
    model = Model { events, interval, speed, samples: replay(windows, speed) }
    var carried = 0, changed = 0
    for number, day in days {
      midnight = (number + 1) * ticks_per_day
      (from, to) = (max(start, midnight - ticks_per_day), min(now, midnight))
      seen = model.seen_by(events.count(it => it.at < midnight))
      today = events.filter(it => it.at / ticks_per_day == number)
      expect (day.start, day.end) == (from * tick, to * tick)
      expect day.written_bytes == today.sum(it => it.blocks * block_size)
      changed += day.comparisons[0].changed_bytes
      expect changed == seen.sum(it => it.bytes)
      expect day.comparisons[0].links[column] == LinkReport {
        bits_per_second: speed,
        carried_bytes: carried,
        sent_bytes: model.between(from, to).sum(it => it.sent),
        unsent_bytes: model.unsent(to, seen),
        worst: model.peak(from, to, seen),
      }

      carried = model.unsent(to, seen)
    }

    expect final.backlogs[0].links[column] == Leftover {
      bits_per_second: speed,
      unsent_bytes: model.unsent(now, windows),
      drain_time: max(model.samples.size - now, 0) * tick,
      worst: model.peak(now, Int.max_value(), windows),
    }
  }
}

test "agrees with the model" (start: StartTick, interval: IntervalTicks, steps: List<Step>) {
  check_study(start, interval, steps)
}

test "agrees with the model when a study ends at midnight, with a write and a backlog" {
  step = Step { pause: 2, is_long_pause: false, is_second_disk: false, block: 0, blocks: 5 }
  check_study(140, 1, [step, step])
}

// Generated studies are short, and rarely have several bursts in one pileup.
test "agrees with the model over several busy days" {
  var rng = random.new(each(0..6))
  steps = List.filled_by(80, _ => Step {
    pause: rng.below(9),
    is_long_pause: rng.below(6) == 0,
    is_second_disk: rng.below(2) == 0,
    block: rng.below(13),
    blocks: rng.below(7),
  })

  check_study(rng.below(144), each(1, 3, 6, 7, 25, 144, 200), steps)
}
