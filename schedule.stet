// One candidate copying interval, with a link for each candidate speed.

import ./byte_set { Extent }
import ./changes { Changes }
import ./link { Leftover, Link, LinkReport }
import ./queue { Queue }
import ./units { Interval, Speed, Time }

// How the links compare for one interval, over one period.
pub data Comparison {
  interval: Int,
  changed_bytes: Int,  // What's left to send of the period's writes, once overwrites are merged.
  links: List<LinkReport>,
}

// What each link still had to do at the final flush, for one interval.
pub data Backlog { interval: Int, links: List<Leftover> }

pub type Schedule {
  interval: Interval,
  origin: Int,  // Each interval begins a whole number of intervals after this.
  open: Changes? = none,
  queue: Queue,
  reported_bytes: Int = 0,  // The queue's total at the last report.
  links: List<Link>,
}

pub fn Schedule.new(interval: Interval, origin: Int, speeds: [Speed], max_bursts: Int) -> Schedule {
  links = speeds.map(speed => Link.new(speed, interval, max_bursts))
  Schedule { interval, origin, queue: Queue.new(), links }
}

// Adds a write, which can't be earlier than the last write or report.
pub fn Schedule.add(edit self, time: Time, disk: Int, extent: Extent) {
  if edit @open is some(changes) {
    if time < changes.cut {
      changes.add(time, disk, extent)
      return
    }

    @queue.put(changes.batch())
  }

  var changes = Changes.new(time, time + @interval - (time - @origin).floor_mod(@interval))
  changes.add(time, disk, extent)
  @open = changes
}

// Reports on the time from the last report to `until`, which can't be earlier than the last write.
pub fn Schedule.report(edit self, until: Int) -> Comparison {
  if @open is some(changes) {
    @queue.put(changes.batch())
    if changes.cut <= until { @open = none }
  }

  var links = List<LinkReport>(), needed = @queue.end()
  for edit link in @links {
    links.push(link.run(@queue, until))
    needed = min(needed, link.next)
  }

  @queue.drop_before(needed)
  changed_bytes = @queue.total_bytes - @reported_bytes
  @reported_bytes = @queue.total_bytes
  Comparison { interval: @interval, changed_bytes, links }
}

// Ends the study, whose last report must have been at `now`. An open interval still runs to its
// usual end, since cutting it short would make its lag look better than it would be.
pub fn Schedule.drain(edit self, now: Int) -> Backlog {
  var links = List<Leftover>()
  for edit link in @links { links.push(link.drain(@queue, now)) }
  Backlog { interval: @interval, links }
}
