// Chooses among the intervals, once each has its needed speed.

import ./schedule { Backlog }

pub data Recommendation { interval: Int, bits_per_second: Int }

// It's the interval with the lowest needed speed, the shorter in a tie, or none if none has one.
pub spec fn is_best(recommendation: Recommendation?, backlogs: [Backlog]) -> Bool {
  best = recommendation else return every backlog in backlogs { backlog.needed is not :speed(_) }
  (any backlog in backlogs {
    backlog.interval == best.interval and backlog.needed == :speed(best.bits_per_second)
  })
    and every backlog in backlogs {
      if backlog.needed is :speed(speed) {
        speed > best.bits_per_second
          or (speed == best.bits_per_second and backlog.interval >= best.interval)
      }
    }
}

pub fn recommend(backlogs: [Backlog]) -> Recommendation? {
  claim is_best(result, backlogs)

  var best: Recommendation? = none
  for backlog in backlogs {
    :speed(speed) = backlog.needed else continue
    if best is some(other)
        and (other.bits_per_second, other.interval) <= (speed, backlog.interval) {
      continue
    }

    best = Recommendation { interval: backlog.interval, bits_per_second: speed }
  }

  best
}
