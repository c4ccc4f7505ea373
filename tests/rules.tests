// Tries the rules in NOTES.md on studies with awkward numbers, where times and bytes are rounded.

import ../config { Config }
import ../linksizer { Day, Final, Sizer }
import ../writes { Write }
import ../units { day, second }

type Pause = Int where 0 <= it <= day
type Length = Int where 1 <= it <= 2 * day
type Rate = Int where 1 <= it <= 100_000_000
type UtcOffset = Int where -day < it < day

data Step { pause: Pause, disk: Bool, offset: u32, length: u32 }
data Study { utc_offset: UtcOffset, interval: Length, speeds: [Rate; 3], steps: List<Step> }

fn Study.sizer(self) -> Sizer {
  bits_per_second = @speeds.map(speed => Int(speed))
  Sizer.new(Config { start: 0, utc_offset: @utc_offset, intervals: [@interval], bits_per_second })
}

fn Study.writes(self) -> List<Write> {
  var writes = List<Write>(), time = 0
  for step in @steps {
    time += step.pause
    writes.push(Write { time, disk: Int(step.disk), offset: step.offset, length: step.length })
  }

  writes
}

fn finish(take sizer: Sizer, take days: List<Day>) -> (List<Day>, Final) {
  final = sizer.flush()
  if final.last_day is some(last) { days.push(last) }
  (days, final)
}

fn Study.run(self) -> (List<Day>, Final) {
  var sizer = @sizer()
  days = sizer.push(@writes())
  finish(sizer, days)
}

test "a faster link never shows a worse lag" (study: Study) {
  (days, final) = study.run()
  for a, fast in study.speeds {
    for b, slow in study.speeds {
      if fast < slow { continue }
      for report in days {
        links = report.comparisons[0].links
        expect links[a].worst.lag <= links[b].worst.lag
        expect links[a].unsent_bytes <= links[b].unsent_bytes
      }

      expect final.backlogs[0].links[a].worst.lag <= final.backlogs[0].links[b].worst.lag
    }
  }
}

test "no work is lost or made up, and no link beats its speed" (study: Study) {
  (days, final) = study.run()
  expect days.sum(it => it.written_bytes) == study.steps.sum(it => Int(it.length))
  for column, speed in study.speeds {
    var unsent = 0
    for report in days {
      changed = report.comparisons[0].changed_bytes
      link = report.comparisons[0].links[column]
      expect 0 <= changed <= report.written_bytes
      expect link.carried_bytes == unsent
      unsent += changed - link.sent_bytes
      expect link.unsent_bytes == unsent and unsent >= 0

      // A byte that's in flight at midnight counts on the day that it arrives.
      most = i128(report.end - report.start) * speed / (8 * second) + 1
      expect 0 <= link.sent_bytes <= most
      if unsent > 0 and report.end < final.end { expect link.worst.lag > 0 }
      expect link.worst.bursts.is_empty() == (link.worst.lag == 0)
    }

    leftover = final.backlogs[0].links[column]
    expect leftover.unsent_bytes == unsent
    expect (leftover.worst.lag > 0) == (unsent > 0)
  }
}

test "reports don't depend on how the writes are split into calls" (study: Study, size: u8) {
  var sizer = study.sizer(), days = List<Day>()
  for chunk in study.writes().chunks(size % 3 + 1) {
    days.append(sizer.advance(chunk[0].time))
    expect sizer.push(chunk + [Write { ..chunk[0], length: -1 }]) fails _
    days.append(sizer.push(chunk))
  }

  expect finish(sizer, days) == study.run()
}
