// What follows for a caller from the claims of linksizer.stet, which say that each report is right.
// These rules are worded without lag.stet and writes.stet, so they check those definitions too.

import ./lag { backlog_shows, speed_is_kept, unsent_work_shows }
import ./linksizer { Day, Final, Sizer }
import ./writes { batches_come_from_writes, batches_of, writes_before }

// No link beats its speed, or sends bytes that it doesn't have. The limit is rounded up, since a
// byte in flight at midnight counts on the day that it arrives.
spec fn keeps_to_speeds(report: Day) -> Bool {
  every comparison in report.comparisons {
    every link in comparison.links {
      link.sent_bytes >= 0
        and link.unsent_bytes >= 0
        and (link.sent_bytes - 1) * 8_000_000 < (report.end - report.start) * link.bits_per_second
    }
  }
}

// No link looks up to date while it has unsent work.
spec fn shows_unsent_work(report: Day) -> Bool {
  every comparison in report.comparisons {
    every link in comparison.links {
      if link.unsent_bytes > 0 { link.worst.lag > 0 }
    }
  }
}

pub proof fn no_day_looks_too_good(study: Sizer) {
  claim every report in study.days { keeps_to_speeds(report) and shows_unsent_work(report) } by {
    day_is_honest(report, study)
  }
}

// The last day may end with a write that has no age yet. Its lag shows in the backlog.
pub proof fn no_flush_looks_too_good(study: Sizer, final: Final) {
  require final.is_right(study)
  claim if final.last_day is some(report) { keeps_to_speeds(report) }

  claim every backlog in final.backlogs {
    every link in backlog.links {
      link.unsent_bytes >= 0
        and if link.unsent_bytes > 0 { link.worst.lag > 0 and link.drain_time != 0 }
    }
  } by {
    batches = batches_of(study.writes, backlog.interval, study.config.origin())
    batches_come_from_writes(study.writes, backlog.interval, study.config.origin(), final.end + 1)
    backlog_shows(batches, link.bits_per_second, final.end)
  }

  if final.last_day is some(report) { day_is_honest(report, study) }
}

proof fn day_is_honest(report: Day, study: Sizer) {
  require report.is_right(study.config, study.writes), report.start <= report.end

  spec midnight = study.config.midnight_after(report.start)
  claim keeps_to_speeds(report)
  claim if report.end == midnight { shows_unsent_work(report) }

  seen = writes_before(study.writes, midnight)
  prove every comparison in report.comparisons {
    every link in comparison.links {
      link.sent_bytes >= 0
        and link.unsent_bytes >= 0
        and (link.sent_bytes - 1) * 8_000_000 < (report.end - report.start) * link.bits_per_second
        and if report.end == midnight and link.unsent_bytes > 0 { link.worst.lag > 0 }
    }
  } by {
    batches = batches_of(seen, comparison.interval, study.config.origin())
    batches_come_from_writes(seen, comparison.interval, study.config.origin(), midnight)
    speed_is_kept(batches, link.bits_per_second, report.start, report.end)
    unsent_work_shows(batches, link.bits_per_second, report.start, report.end)
  }
}
