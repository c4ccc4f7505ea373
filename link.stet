// One candidate link. It sends whole batches in order at a steady speed, each once its interval has
// ended.

import ./bursts { Burst, Pileup }
import ./changes { Batch }
import ./queue { Queue }
import ./units { ByteCount, Interval, Speed, second }

// How a link did over one period, which is usually a day.
pub data LinkReport {
  bits_per_second: Int,
  carried_bytes: Int,  // Unsent when the period began.
  sent_bytes: Int,
  unsent_bytes: Int,  // This includes the changes of an interval that's still open.
  worst: Peak,
}

// The greatest age of a write that the remote copy lacked, when it first got that old, and the
// bursts responsible. If the copy lacked nothing, the times are 0 and there are no bursts.
pub data Peak { lag: Int = 0, at: Int = 0, bursts: List<Burst> = [] }

// What a link still had to do at the final flush, and how that would go if nothing more were
// written.
pub data Leftover {
  bits_per_second: Int,
  unsent_bytes: Int,

  // This is none if the work would outlast the largest time, in some 290,000 years. The worst lag
  // is then only as of that time.
  drain_time: Int?,
  worst: Peak,
}

pub type Link {
  pub readonly speed: Speed,
  pub readonly next: Size = 0,  // The first batch that hasn't wholly arrived.
  free_at: Int = 0,             // When the batch before that one arrived.
  delivered: ByteCount = 0,     // The bytes in the batches that have arrived.
  pileup: Pileup,               // This too covers only the batches that have arrived.

  // These are as of the last report.
  sent: ByteCount = 0,
  unsent: ByteCount = 0,
}

// Sending a byte takes this many microseconds at one bit per second.
const byte_time = 8 * second

pub fn Link.new(speed: Speed, interval: Interval, max_bursts: Int) -> Link {
  Link { speed, pileup: Pileup.new(interval, capacity(interval, speed), max_bursts) }
}

// Runs the link from its last report to `until`.
pub fn Link.run(edit self, queue: Queue, until: Int) -> LinkReport {
  var worst = Peak {}, partly_sent = 0
  while @next < queue.end() {
    batch = queue.batch(@next)
    start = max(@free_at, batch.cut)
    arrival = start + send_time(batch.bytes, @speed)
    at = Int(min(arrival, i128(until)))
    lag = at - batch.first_write
    has_waited = start > batch.cut
    if lag > worst.lag {
      worst = Peak { lag, at, bursts: @pileup.largest_with(batch, has_waited) }
    }

    // The batches behind this one have younger writes, so they can't be the worst yet.
    if arrival > until {
      if start < until { partly_sent = Int(capacity(until - start, @speed)) }
      break
    }

    @next += 1
    @free_at = at
    @delivered += batch.bytes
    @pileup.add(batch, has_waited)
  }

  sent = @delivered + partly_sent
  report = LinkReport {
    bits_per_second: @speed,
    carried_bytes: @unsent,
    sent_bytes: sent - @sent,
    unsent_bytes: queue.total_bytes - sent,
    worst,
  }

  @sent = sent
  @unsent = report.unsent_bytes
  report
}

// Runs the link until it has sent everything. Its last report must have been at `now`.
pub fn Link.drain(edit self, queue: Queue, now: Int) -> Leftover {
  report = @run(queue, Int.max_value())
  Leftover {
    bits_per_second: @speed,
    unsent_bytes: report.carried_bytes,
    drain_time: if report.unsent_bytes == 0 { max(@free_at - now, 0) } else { none },
    worst: report.worst,
  }
}

// The microseconds that it takes to send some bytes, rounded up.
fn send_time(bytes: ByteCount, speed: Speed) -> i128 {
  (i128(bytes) * byte_time + speed - 1) / speed
}

// The whole bytes that can be sent in some microseconds.
fn capacity(time: Int, speed: Speed) -> i128 { i128(time) * speed / byte_time }
