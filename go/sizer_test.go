package linksizer

import (
	"errors"
	"math"
	"strings"
	"sync"
	"testing"
	"time"
)

func TestEveryFieldOfTheReportsReachesGo(t *testing.T) {
	sizer := must(New(copyEvery(hour, 8)))
	expect(t, must(sizer.Push()), nil)
	expect(t, must(sizer.Push(Write{at("22:00"), 1, 0, 7200}, Write{at("22:30"), 1, 3600, 7200}, Write{at("22:30"), 2, 0, 3600})), nil)
	bursts := []Burst{{FirstWrite: at("22:00"), LastWrite: at("22:30"), Bytes: 14400, ExcessBytes: 10800}}

	expect(t, must(sizer.Advance(at("26:00"))), []Day{{
		Start: start, End: at("24:00"), WrittenBytes: 18000,
		Comparisons: []Comparison{{Interval: hour, ChangedBytes: 14400, Links: []Link{{
			BitsPerSecond: 8, SentBytes: 3600, UnsentBytes: 10800,
			Worst: Peak{Lag: 2 * hour, At: at("24:00"), Bursts: bursts},
		}}}},
	}})
	expect(t, must(sizer.Flush()), Final{
		End: at("26:00"),
		LastDay: &Day{
			Start: at("24:00"), End: at("26:00"),
			Comparisons: []Comparison{{Interval: hour, Links: []Link{{
				BitsPerSecond: 8, CarriedBytes: 10800, SentBytes: 7200, UnsentBytes: 3600,
				Worst: Peak{Lag: 4 * hour, At: at("26:00"), Bursts: bursts},
			}}}},
		},
		Backlogs: []Backlog{{Interval: hour, Links: []Leftover{{
			BitsPerSecond: 8, UnsentBytes: 3600, DrainTime: hour,
			Worst: Peak{Lag: 5 * hour, At: at("27:00"), Bursts: bursts},
		}}}},
	})
}

func TestTimesKeepTheirMicroseconds(t *testing.T) {
	const us = time.Microsecond
	config := Config{Start: start.Add(us), Intervals: []time.Duration{7 * us}, BitsPerSecond: []int64{8e6}, MaxGap: 5 * us}
	sizer := must(New(config))
	first, last, end := start.Add(3*us), start.Add(6*us), start.Add(11*us)
	must(sizer.Push(Write{first.Add(999), 1, 0, 5}, Write{last, 1, 5, 5})) // Nanoseconds are dropped.
	_, err := sizer.Advance(end.Add(us))
	expect(t, err, ErrGapTooLong)
	must(sizer.Advance(end))

	bursts := []Burst{{FirstWrite: first, LastWrite: last, Bytes: 10, ExcessBytes: 3}}
	expect(t, must(sizer.Flush()), Final{
		End: end,
		LastDay: &Day{
			Start: config.Start, End: end, WrittenBytes: 10,
			Comparisons: []Comparison{{Interval: 7 * us, ChangedBytes: 10, Links: []Link{{
				BitsPerSecond: 8e6, SentBytes: 4, UnsentBytes: 6,
				Worst: Peak{Lag: 8 * us, At: end, Bursts: bursts},
			}}}},
		},
		Backlogs: []Backlog{{Interval: 7 * us, Links: []Leftover{{
			BitsPerSecond: 8e6, UnsentBytes: 6, DrainTime: 6 * us,
			Worst: Peak{Lag: 14 * us, At: start.Add(17 * us), Bursts: bursts},
		}}}},
	})
}

func TestADayEndsAtMidnightWestOfUTC(t *testing.T) {
	evening := time.Date(2027, 1, 4, 22, 0, 0, 0, time.FixedZone("NST", -12600))
	sizer := must(New(copyEvery(hour, 8).withStart(evening)))
	defer sizer.Close()
	midnight := time.Date(2027, 1, 5, 3, 30, 0, 0, time.UTC)
	expect(t, must(sizer.Advance(midnight.Add(-time.Microsecond))), nil)
	expect(t, must(sizer.Advance(midnight))[0].End.Format(time.RFC3339Nano), "2027-01-05T00:00:00-03:30")
}

// The proofs take these limits from the code, so only a test can tell that they're the right years.
func TestTimesRunFrom1970To9999(t *testing.T) {
	first, last := time.Unix(0, 0).UTC(), time.Date(9999, 12, 31, 23, 59, 59, 999_999_000, time.UTC)
	for edge, beyond := range map[time.Time]time.Duration{first: -time.Microsecond, last: time.Microsecond} {
		sizer := must(New(copyEvery(hour, 8).withStart(edge)))
		_, err := sizer.Advance(edge.Add(beyond))
		expect(t, err, ErrBadTime)
		must(sizer.Push(Write{edge, 0, 0, 1}))
		expect(t, must(sizer.Flush()).End.UnixMicro(), edge.UnixMicro())
	}
}

func TestEveryBitOfADiskAndAnOffsetCounts(t *testing.T) {
	sizer := must(New(copyEvery(hour, 8)))
	must(sizer.Push(Write{start, 0, 0, 1}, Write{start, math.MinInt64, 0, 1}))
	for bit := range 63 {
		must(sizer.Push(Write{start, 1 << bit, 0, 1}, Write{start, 0, 1 << bit, 1}))
	}
	expect(t, must(sizer.Flush()).LastDay.Comparisons[0].ChangedBytes, 2+2*63)
}

func TestMaxBurstsLimitsTheBurstsNamed(t *testing.T) {
	all := []int64{50_000, 40_000, 30_000, 20_000, 10_000}
	for maxBursts, want := range map[int][]int64{0: all[:3], 1: all[:1], 4: all[:4], math.MaxInt: all} {
		config := copyEvery(hour, 8)
		config.MaxBursts = maxBursts
		sizer := must(New(config))
		for i := range int64(5) {
			must(sizer.Push(Write{start.Add(time.Duration(i) * 2 * hour), 0, 0, 10_000 * (i + 1)}))
		}
		var got []int64
		for _, burst := range must(sizer.Flush()).Backlogs[0].Links[0].Worst.Bursts {
			got = append(got, burst.Bytes)
		}
		expect(t, got, want)
	}
}

func TestMaxGapIs366DaysByDefault(t *testing.T) {
	sizer := must(New(copyEvery(hour, 8)))
	defer sizer.Close()
	_, err := sizer.Advance(start.AddDate(0, 0, 366).Add(time.Microsecond))
	expect(t, err, ErrGapTooLong)
	expect(t, len(must(sizer.Advance(start.AddDate(0, 0, 366)))), 366)
}

func TestRefusedWritesChangeNothing(t *testing.T) {
	sizer := must(New(copyEvery(hour, 8)))
	for _, c := range []struct {
		write Write
		want  error
	}{
		{Write{}, ErrBadTime},
		{Write{Time: time.Unix(start.Unix()+7200+1<<58, 0)}, ErrBadTime}, // Its microseconds wrap to a valid time.
		{Write{Time: start}, ErrOutOfOrder},
		{Write{Time: start.AddDate(2, 0, 0)}, ErrGapTooLong},
		{Write{Time: at("01:00"), Offset: -1}, ErrBadRange},
		{Write{Time: at("01:00"), Length: math.MaxInt64}, ErrTooManyBytes},
	} {
		_, err := sizer.Push(Write{Time: at("01:00"), Length: 1}, c.write)
		expect[error](t, err, &WriteError{Index: 1, Err: c.want})
		expect(t, errors.Is(err, c.want), true)
	}
	expectIdleAdvance(t, sizer, start.Add(-hour))
	expect(t, must(sizer.Flush()), Final{End: start, Backlogs: []Backlog{{Interval: hour, Links: []Leftover{{BitsPerSecond: 8}}}}})
}

func TestBadConfigsAreRefused(t *testing.T) {
	for i, c := range []struct {
		spoil   func(*Config)
		message string
	}{
		{func(c *Config) { c.Start = time.Time{} }, "Start must"},
		{func(c *Config) { c.Start = start.In(time.FixedZone("", 86400)) }, "Start's offset"},
		{func(c *Config) { c.Intervals = nil }, "Intervals"},
		{func(c *Config) { c.Intervals[0] = 1500 * time.Nanosecond }, "Intervals"},
		{func(c *Config) { c.BitsPerSecond = nil }, "BitsPerSecond"},
		{func(c *Config) { c.BitsPerSecond[0] = 0 }, "BitsPerSecond"},
		{func(c *Config) { c.MaxBursts = -1 }, "MaxBursts"},
		{func(c *Config) { c.MaxGap = -1 }, "MaxGap"},
		{func(c *Config) { c.MaxGap = 999 * time.Nanosecond }, "MaxGap"},
		{func(c *Config) { c.Limit = -second }, "Limit"},
		{func(c *Config) { c.Limit = 1500 * time.Nanosecond }, "Limit"},
		{func(c *Config) { c.Limit = -time.Nanosecond }, "Limit"},
		{func(c *Config) { c.Step = -1 }, "Step"},
		{func(c *Config) { c.Limit, c.Step = hour, -1 }, "Step"},
		{func(c *Config) { c.Grace = -second }, "Grace"},
		{func(c *Config) { c.Grace = 1500 * time.Nanosecond }, "Grace"},
		{func(c *Config) { c.Grace = -time.Nanosecond }, "Grace"},
	} {
		config := copyEvery(hour, 8)
		c.spoil(&config)
		if _, err := New(config); !errors.Is(err, ErrConfig) || !strings.Contains(err.Error(), c.message) {
			t.Errorf("config %d: %v", i, err)
		}
	}
}

func TestAHopelessLinkTakesForever(t *testing.T) {
	for _, length := range []int64{1 << 40, math.MaxInt64} {
		sizer := must(New(copyEvery(hour, 8)))
		must(sizer.Push(Write{Time: start, Length: length}))
		link := must(sizer.Flush()).Backlogs[0].Links[0]
		expect(t, []any{link.UnsentBytes, link.DrainTime, link.Worst.Lag}, []any{length, Forever, Forever})
	}
}

func TestAFlushRacingWithPushesLosesNoAcceptedWrite(t *testing.T) {
	sizer := must(New(copyEvery(hour, 8)))
	accepted := make([]int64, 8)
	var running, done sync.WaitGroup
	for disk := range accepted {
		running.Add(1)
		done.Add(1)
		go func() {
			defer done.Done()
			defer sizer.Close()
			for {
				if _, err := sizer.Push(Write{start, int64(disk), accepted[disk], 1}); err != nil {
					expect(t, err, ErrClosed)
					return
				}
				if accepted[disk]++; accepted[disk] == 2000 {
					running.Done()
				}
			}
		}()
	}
	running.Wait()
	final := must(sizer.Flush())
	done.Wait()

	var total int64
	for _, count := range accepted {
		total += count
	}
	expect(t, final.Backlogs[0].Links[0].UnsentBytes, total)
	_, err := sizer.Flush()
	expect(t, err, ErrClosed)
}
