package linksizer

// #include "lib/linksizer.h"
import "C"

import (
	"math"
	"time"
	"unsafe"
)

// Forever stands for a lag or other length of time that's too long for a time.Duration, about 292 years.
const Forever = time.Duration(math.MaxInt64)

// A Day runs from midnight to midnight, except that the first and last may be shorter.
type Day struct {
	Start, End   time.Time
	WrittenBytes int64        // Every write counts in full here.
	Comparisons  []Comparison // One for each of Config.Intervals, in order.
}

// A Comparison shows how each link did in one day, with one copying interval.
type Comparison struct {
	Interval     time.Duration
	ChangedBytes int64  // What's left of WrittenBytes once overwrites are merged.
	Links        []Link // One for each of Config.BitsPerSecond, in order.
	Needed       Need   // The speed needed so far, as if nothing were written from the day's end on.
}

// A Need is the least positive multiple of Config.Step that will do for one interval. For a needed
// speed, that means that the lag is never over Config.Limit, including the drain. A Need is zero if
// there's no limit.
type Need struct {
	BitsPerSecond int64
	Impossible    bool // No speed that fits in an int64 would do, so BitsPerSecond is zero.
}

// A Link is one speed's day. CarriedBytes + ChangedBytes is always SentBytes + UnsentBytes.
type Link struct {
	BitsPerSecond int64
	CarriedBytes  int64 // Unsent when the day began.
	SentBytes     int64
	UnsentBytes   int64 // This includes the changes of an interval that's still open.
	Worst         Peak
	TimeOver      time.Duration // How long the lag was over Config.Limit.
	BreachesBegun int64         // One that crosses midnight counts only on the day that it began.
}

// A Peak is the greatest age of a write that the remote copy lacked. It's zero if there was none.
type Peak struct {
	Lag    time.Duration
	At     time.Time
	Bursts []Burst // The bursts responsible, with the most excess first.
}

// A Burst is a run of adjacent intervals that each changed more than the link can send in one
// interval. Where the link kept up, it's just the interval that was being copied, with no excess.
type Burst struct {
	FirstWrite, LastWrite time.Time
	Bytes                 int64
	ExcessBytes           int64 // What the link couldn't send at the pace that it was written.
}

// Final is the report of the final flush.
type Final struct {
	End      time.Time
	Days     []Day     // The whole days that were still waiting out Config.Grace. They come before LastDay.
	LastDay  *Day      // The unfinished day, or nil if it has had neither time nor writes.
	Backlogs []Backlog // One for each of Config.Intervals, in order.

	// Recommendation is nil if there's no limit, or if no interval can meet it.
	Recommendation *Recommendation
}

// A Recommendation is the interval with the lowest needed speed, the shorter in a tie. Compare it with
// that interval's Backlog.KeepUp before you buy.
type Recommendation struct {
	Interval      time.Duration
	BitsPerSecond int64
}

// A Backlog is what each link still had to do at the end, with one copying interval.
type Backlog struct {
	Interval time.Duration
	Links    []Leftover // One for each of Config.BitsPerSecond, in order.
	Needed   Need       // The speed that the whole study needs.

	// ForcedBy has the bursts responsible for the first batch that would arrive over the limit on a
	// link one step slower. There are none if one step is enough, or if no speed is.
	ForcedBy []Burst

	// KeepUp is the speed that sends the whole study's changed bytes within its length, which counts
	// as one interval if it's shorter. If the disks go on as they did, a slower link falls ever
	// further behind, even if it's as fast as Needed.
	KeepUp Need
}

// A Leftover is one link's unsent work, and how sending it would go if nothing more were written.
type Leftover struct {
	BitsPerSecond int64
	UnsentBytes   int64
	DrainTime     time.Duration
	Worst         Peak
	Breaches      Breaches
}

// Breaches sums up one link's unbroken stretches of lag over Config.Limit, for the whole study and
// the drain after it. It's zero if there were none, or if there's no limit.
type Breaches struct {
	TimeOver      time.Duration // The days' TimeOver and DrainTimeOver add up to this.
	DrainTimeOver time.Duration
	Count         int64
	Longest       time.Duration
	LongestStart  time.Time // That of the earlier one in a tie.
}

// A zone converts the library's reports, giving their times in the study's own offset from UTC.
type zone struct{ location *time.Location }

func (z zone) days(list C.linksizer_DayList) []Day { return convert(list.data, list.size, z.day) }

func (z zone) day(d C.linksizer_Day) Day {
	return Day{
		Start:        z.time(d.start),
		End:          z.time(d.end),
		WrittenBytes: int64(d.written_bytes),
		Comparisons:  convert(d.comparisons.data, d.comparisons.size, z.comparison),
	}
}

func (z zone) comparison(c C.linksizer_Comparison) Comparison {
	return Comparison{
		Interval:     duration(c.interval),
		ChangedBytes: int64(c.changed_bytes),
		Links:        convert(c.links.data, c.links.size, z.link),
		Needed:       need(c.needed),
	}
}

func need(n C.linksizer_Need) Need {
	if n.kind == C.linksizer_Need_speed {
		return Need{BitsPerSecond: *(*int64)(unsafe.Pointer(&n.anon0))}
	}
	return Need{Impossible: n.kind == C.linksizer_Need_impossible}
}

func (z zone) link(l C.linksizer_LinkReport) Link {
	return Link{
		BitsPerSecond: int64(l.bits_per_second),
		CarriedBytes:  int64(l.carried_bytes),
		SentBytes:     int64(l.sent_bytes),
		UnsentBytes:   int64(l.unsent_bytes),
		Worst:         z.peak(l.worst),
		TimeOver:      duration(l.time_over),
		BreachesBegun: int64(l.breaches_begun),
	}
}

func (z zone) peak(p C.linksizer_Peak) Peak {
	if p.lag == 0 {
		return Peak{}
	}
	return Peak{
		Lag:    duration(p.lag),
		At:     z.time(p.at),
		Bursts: convert(p.bursts.data, p.bursts.size, z.burst),
	}
}

func (z zone) burst(b C.linksizer_Burst) Burst {
	return Burst{
		FirstWrite:  z.time(b.first_write),
		LastWrite:   z.time(b.last_write),
		Bytes:       int64(b.bytes),
		ExcessBytes: int64(b.excess_bytes),
	}
}

func (z zone) final(f C.linksizer_Final) Final {
	final := Final{End: z.time(f.end), Days: z.days(f.days), Backlogs: convert(f.backlogs.data, f.backlogs.size, z.backlog)}
	if f.last_day.is_some {
		day := z.day(f.last_day.value)
		final.LastDay = &day
	}
	if best := f.recommendation; best.is_some {
		final.Recommendation = &Recommendation{
			Interval:      duration(best.value.interval),
			BitsPerSecond: int64(best.value.bits_per_second),
		}
	}
	return final
}

func (z zone) backlog(b C.linksizer_Backlog) Backlog {
	return Backlog{
		Interval: duration(b.interval),
		Links:    convert(b.links.data, b.links.size, z.leftover),
		Needed:   need(b.needed),
		ForcedBy: convert(b.forced_by.data, b.forced_by.size, z.burst),
		KeepUp:   need(b.keep_up),
	}
}

func (z zone) leftover(l C.linksizer_Leftover) Leftover {
	drainTime := Forever
	if l.drain_time.is_some {
		drainTime = duration(l.drain_time.value)
	}
	return Leftover{
		BitsPerSecond: int64(l.bits_per_second),
		UnsentBytes:   int64(l.unsent_bytes),
		DrainTime:     drainTime,
		Worst:         z.peak(l.worst),
		Breaches:      z.breaches(l.breaches),
	}
}

func (z zone) breaches(b C.linksizer_Breaches) Breaches {
	if b.count == 0 {
		return Breaches{}
	}
	return Breaches{
		TimeOver:      duration(b.time_over),
		DrainTimeOver: duration(b.drain_time_over),
		Count:         int64(b.count),
		Longest:       duration(b.longest.end - b.longest.start),
		LongestStart:  z.time(b.longest.start),
	}
}

func (z zone) time(micros C.int64_t) time.Time { return time.UnixMicro(int64(micros)).In(z.location) }

func duration(micros C.int64_t) time.Duration {
	if int64(micros) > Forever.Microseconds() {
		return Forever
	}
	return time.Duration(micros) * time.Microsecond
}

func convert[From, To any](data *From, size C.size_t, f func(From) To) []To {
	var items []To
	for _, item := range unsafe.Slice(data, size) {
		items = append(items, f(item))
	}
	return items
}
