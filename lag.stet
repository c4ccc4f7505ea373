// What lag and sent bytes mean, in terms of every batch since the study began, and what follows
// from that. None of this runs.

import ./writes { SpecBatch }

// When the last of the batches has wholly arrived. Each is sent once it's cut and the link is free.
pub spec fn arrival_of(batches: [SpecBatch], speed: Int) -> Int {
  last = batches.last() else return 0
  max(arrival_of(batches[..batches.size - 1], speed), last.cut) + time_to_send(last.bytes, speed)
}

pub spec fn time_to_send(bytes: Int, speed: Int) -> Int {
  claim result >= 0

  if bytes <= 0 or speed <= 0 { 0 } else { (8_000_000 * bytes + speed - 1) / speed }
}

// The greatest age that a write reaches between two times, while its batch hasn't arrived.
pub spec fn worst_lag(batches: [SpecBatch], speed: Int, from: Int, until: Int) -> Int {
  claim result >= 0

  last = batches.last() else return 0
  arrival = arrival_of(batches, speed)
  lag = if arrival > from { min(arrival, until) - last.first_write } else { 0 }
  max(worst_lag(batches[..batches.size - 1], speed, from, until), lag)
}

// The batches up to the first one that reaches that lag. There are none if there's no lag.
pub spec fn up_to_worst(batches: [SpecBatch], speed: Int, from: Int, until: Int) -> [SpecBatch] {
  if batches.size == 0 { return [] }
  earlier = batches[..batches.size - 1]
  is_worse = worst_lag(batches, speed, from, until) > worst_lag(earlier, speed, from, until)
  if is_worse { batches } else { up_to_worst(earlier, speed, from, until) }
}

// The whole bytes that have arrived by some time.
pub spec fn sent_by(batches: [SpecBatch], speed: Int, time: Int) -> Int {
  claim result >= 0

  last = batches.last() else return 0
  earlier = batches[..batches.size - 1]
  busy_time = time - max(arrival_of(earlier, speed), last.cut)
  sent_by(earlier, speed, time) + min(bytes_in(busy_time, speed), max(last.bytes, 0))
}

pub spec fn bytes_in(time: Int, speed: Int) -> Int {
  claim result >= 0

  if time <= 0 or speed <= 0 { 0 } else { time * speed / 8_000_000 }
}

pub spec fn are_in_order(batches: [SpecBatch]) -> Bool {
  batches.sorted((a, b) => a.first_write < b.first_write)
}

pub proof fn no_lag_after_arrival(batches: [SpecBatch], speed: Int, from: Int, until: Int) {
  require arrival_of(batches, speed) <= from
  claim worst_lag(batches, speed, from, until) == 0
  claim up_to_worst(batches, speed, from, until) == []

  if batches.size > 0 {
    no_lag_after_arrival(batches[..batches.size - 1], speed, from, until)
  }
}

pub proof fn lag_is_final(batches: [SpecBatch], speed: Int, from: Int, until: Int, later: Int) {
  require arrival_of(batches, speed) <= until <= later
  claim worst_lag(batches, speed, from, until) == worst_lag(batches, speed, from, later)
  claim up_to_worst(batches, speed, from, until) == up_to_worst(batches, speed, from, later)

  if batches.size > 0 {
    lag_is_final(batches[..batches.size - 1], speed, from, until, later)
  }
}

pub proof fn later_batches_are_no_worse(
  batches: [SpecBatch],
  at: Int,
  speed: Int,
  from: Int,
  until: Int,
) {
  require are_in_order(batches), 0 <= at < batches.size
  require from <= until < arrival_of(batches[..at + 1], speed)
  claim worst_lag(batches, speed, from, until) == worst_lag(batches[..at + 1], speed, from, until)
  claim worst_lag(batches, speed, from, until) >= until - batches[at].first_write
  claim up_to_worst(batches, speed, from, until)
    == up_to_worst(batches[..at + 1], speed, from, until)

  if at + 1 < batches.size {
    later_batches_are_no_worse(batches[..batches.size - 1], at, speed, from, until)
  }
}

pub proof fn faster_is_no_worse(batches: [SpecBatch], fast: Int, slow: Int, from: Int, until: Int) {
  about worst_lag(batches, fast, from, until), worst_lag(batches, slow, from, until)

  require fast >= slow >= 1

  claim arrival_of(batches, fast) <= arrival_of(batches, slow)
  claim worst_lag(batches, fast, from, until) <= worst_lag(batches, slow, from, until)

  if batches.last() is some(last) {
    faster_is_no_worse(batches[..batches.size - 1], fast, slow, from, until)
  }
}

pub proof fn sent_just_on_arrival(bytes: Int, speed: Int, time: Int) {
  require speed >= 1, bytes >= 1
  claim (bytes_in(time, speed) >= bytes) == (time >= time_to_send(bytes, speed))
}

pub proof fn all_sent_after_arrival(batches: [SpecBatch], speed: Int, time: Int) {
  require speed >= 1, arrival_of(batches, speed) <= time
  require every batch in batches { batch.bytes >= 1 }
  claim sent_by(batches, speed, time) == batches.sum(batch => batch.bytes)

  if batches.last() is some(last) {
    earlier = batches[..batches.size - 1]
    all_sent_after_arrival(earlier, speed, time)
  }
}

pub proof fn later_batches_are_unsent(batches: [SpecBatch], at: Int, speed: Int, time: Int) {
  require 0 <= at < batches.size, time < arrival_of(batches[..at + 1], speed)
  claim sent_by(batches, speed, time) == sent_by(batches[..at + 1], speed, time)
  claim time < arrival_of(batches, speed)

  if at + 1 < batches.size {
    later_batches_are_unsent(batches[..batches.size - 1], at, speed, time)
  }
}

// A byte that's in flight at `from` counts when it arrives, so the limit is rounded up.
pub proof fn speed_is_kept(batches: [SpecBatch], speed: Int, from: Int, until: Int) {
  require speed >= 1, from <= until, every batch in batches { batch.bytes >= 1 }

  spec sent = sent_by(batches, speed, until) - sent_by(batches, speed, from)
  claim sent >= 0 and (sent - 1) * 8_000_000 < (until - from) * speed

  if batches.last() is some(last) {
    earlier = batches[..batches.size - 1]
    start = max(arrival_of(earlier, speed), last.cut)
    if until <= start {
      speed_is_kept(earlier, speed, from, until)
    } else {
      all_sent_after_arrival(earlier, speed, max(from, start))
      if from < start { speed_is_kept(earlier, speed, from, start) }
    }
  }
}

pub proof fn unsent_work_shows(batches: [SpecBatch], speed: Int, from: Int, until: Int) {
  require speed >= 1, from <= until, every batch in batches { batch.bytes >= 1 }

  spec unsent = batches.sum(batch => batch.bytes) - sent_by(batches, speed, until)
  claim unsent >= 0
  claim if unsent > 0 and every batch in batches { batch.first_write < until } {
    worst_lag(batches, speed, from, until) > 0
  }

  if batches.size > 0 and arrival_of(batches, speed) > until {
    unsent_work_shows(batches[..batches.size - 1], speed, from, until)
  }
}

pub proof fn backlog_shows(batches: [SpecBatch], speed: Int, end: Int) {
  require speed >= 1, end < Int.max_value()
  require every batch in batches { batch.bytes >= 1 and batch.first_write <= end }

  spec unsent = batches.sum(batch => batch.bytes) - sent_by(batches, speed, end)
  claim unsent >= 0
  claim if unsent > 0 {
    arrival_of(batches, speed) > end and worst_lag(batches, speed, end, Int.max_value()) > 0
  }
}
