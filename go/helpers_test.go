package linksizer

// These are the helpers that more than one file of tests uses.

import (
	"reflect"
	"strings"
	"testing"
	"time"
)

const second, minute, hour = time.Second, time.Minute, time.Hour

const megabyte = 1_000_000

// start is the midnight that begins the first day.
var start = time.Date(2027, 1, 4, 0, 0, 0, 0, time.FixedZone("CET", 3600))

// at gives a time such as "09:05" or "09:05:02.5" on the first day. Its hours run on into the later
// days, so "33:00" is 09:00 on the second.
func at(clock string) time.Time {
	when := start
	for i, number := range strings.Split(clock, ":") {
		when = when.Add(must(time.ParseDuration(number + "hms"[i:i+1])))
	}
	return when
}

// copyEvery gives a config that begins at start, with one interval, and no limit or grace.
func copyEvery(interval time.Duration, bitsPerSecond ...int64) Config {
	return Config{Start: start, Intervals: []time.Duration{interval}, BitsPerSecond: bitsPerSecond}
}

func (c Config) withStart(when time.Time) Config      { c.Start = when; return c }
func (c Config) withLimit(limit time.Duration) Config { c.Limit = limit; return c }
func (c Config) withStep(bitsPerSecond int64) Config  { c.Step = bitsPerSecond; return c }
func (c Config) withGrace(grace time.Duration) Config { c.Grace = grace; return c }

// write gives a write at offset 0 of disk 1.
func write(when time.Time, length int64) Write { return Write{when, 1, 0, length} }

// study returns all the days, including the unfinished one, and the flush.
func study(config Config, end time.Time, writes ...Write) ([]Day, Final) {
	sizer := must(New(config))
	days := must(sizer.Push(writes...))
	days = append(days, must(sizer.Advance(end))...)
	final := must(sizer.Flush())
	if final.LastDay != nil {
		days = append(days, *final.LastDay)
	}
	return days, final
}

func must[T any](value T, err error) T {
	if err != nil {
		panic(err)
	}
	return value
}

func expect[T any](t *testing.T, got, want T) {
	t.Helper()
	if !reflect.DeepEqual(got, want) {
		t.Errorf("\n got %+v\nwant %+v", got, want)
	}
}

func expectRefusal(t *testing.T, sizer *Sizer, index int, reason error, writes ...Write) {
	t.Helper()
	_, err := sizer.Push(writes...)
	expect[error](t, err, &WriteError{Index: index, Err: reason})
}

func expectIdleAdvance(t *testing.T, sizer *Sizer, to time.Time) {
	t.Helper()
	days, err := sizer.Advance(to)
	expect(t, days, nil)
	expect(t, err, nil)
}

// expectBreaches checks the first interval's links at the flush.
func expectBreaches(t *testing.T, final Final, want ...Breaches) {
	t.Helper()
	var got []Breaches
	for _, link := range final.Backlogs[0].Links {
		got = append(got, link.Breaches)
	}
	expect(t, got, want)
}

// expectAsQuick fails if a job takes more than four times as long as its baseline. It compares the
// best of a few tries, since a busy machine can hold up any one of them.
func expectAsQuick(t *testing.T, job, baseline func()) {
	t.Helper()
	timed := func(f func()) time.Duration {
		began := time.Now()
		f()
		return time.Since(began)
	}
	got, usual := Forever, Forever
	for range 5 {
		got, usual = min(got, timed(job)), min(usual, timed(baseline))
		if got <= 4*usual {
			return
		}
	}
	t.Errorf("took %v, against %v", got, usual)
}
