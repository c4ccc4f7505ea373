// Counts a link's breaches of the limit on lag.

import ./limit { SpecBreach, longest_of, time_in, with_stretch }
import ./units { AnyTime, LagLimit, Time }

// An unbroken stretch of time for which the lag is over the limit.
pub data Breach { start: AnyTime = 0, end: AnyTime = 0 }

pub spec fn Breach.matches(self, other: SpecBreach) -> Bool {
  @start == other.start and @end == other.end
}

// A link's breaches so far. It keeps no list of them, since a study can have any number.
pub type Tally {
  pub readonly limit: LagLimit,
  pub readonly time_over: AnyTime = 0,
  pub readonly count: AnyTime = 0,
  pub readonly longest: Breach = Breach {},
  pub readonly latest: Breach = Breach {},  // This one may still grow.
  pub readonly all: ProofOnly<List<SpecBreach>> = proof_only([]),
}
  claim @time_over == time_in(@all) and @count == @all.size and @longest.matches(longest_of(@all))
  claim @latest.matches(@all.last() else SpecBreach { start: 0, end: 0 })
  claim @count <= @time_over <= @latest.end

pub fn Tally.new(limit: LagLimit) -> Tally { Tally { limit } }

// Adds the time for which one batch was the oldest that the copy lacked.
pub fn Tally.add(edit self, first_write: Time, from: Int, until: Int) {
  proved require @latest.end <= from
  claim @latest.end <= max(from, until)
  spec after = with_stretch(old @all, max(from, first_write + old @limit), until)
  claim @all == if @limit == 0 { old @all } else { after }

  start = max(from, first_write + @limit)
  if @limit == 0 or until <= start { return }

  if start > @latest.end {
    @count += 1
    @latest.start = start
  }

  @latest.end = until
  @time_over += until - start
  if @latest.end - @latest.start > @longest.end - @longest.start { @longest = @latest }
  @all = proof_only(after)
}
