package linksizer

// These are the helpers that more than one file of tests uses.

import (
	"reflect"
	"testing"
	"time"
)

const minute = time.Minute

const second, megabyte = time.Second, 1_000_000

var start = time.Date(2027, 1, 4, 0, 0, 0, 0, time.FixedZone("CET", 3600))

func at(hours float64) time.Time { return start.Add(time.Duration(hours * float64(time.Hour))) }

// clock gives a time on the first day. Its hours run on into the later ones.
func clock(hour, minutes time.Duration) time.Time { return start.Add(hour*time.Hour + minutes*minute) }

// after gives a time after 09:05:00.
func after(d time.Duration) time.Time { return clock(9, 5).Add(d) }

// hourly copies every hour, over a link that sends a byte a second.
func hourly() Config {
	return Config{Start: start, Intervals: []time.Duration{time.Hour}, BitsPerSecond: []int64{8}}
}

// limited copies every 10 minutes, with a limit of 30, over links of some megabits a second.
func limited(megabits ...int64) Config {
	config := Config{Start: start, Intervals: []time.Duration{10 * minute}, Limit: 30 * minute}
	for _, speed := range megabits {
		config.BitsPerSecond = append(config.BitsPerSecond, speed*1e6)
	}
	return config
}

// graceful copies every 10 minutes at 8 Mbit/s, and takes writes up to 2 seconds late.
func graceful(start time.Time) Config {
	return Config{Start: start, Intervals: []time.Duration{10 * minute}, BitsPerSecond: []int64{8e6}, Grace: 2 * second}
}

func write(when time.Time, length int64) Write { return Write{when, 1, 0, length} }

// study returns all the days, including the unfinished one, and the flush.
func study(config Config, end time.Time, writes ...Write) ([]Day, Final) {
	sizer := must(New(config))
	days := must(sizer.Push(writes...))
	days = append(days, must(sizer.Advance(end))...)
	final := must(sizer.Flush())
	if final.LastDay != nil {
		days = append(days, *final.LastDay)
	}
	return days, final
}

func must[T any](value T, err error) T {
	if err != nil {
		panic(err)
	}
	return value
}

func expect[T any](t *testing.T, got, want T) {
	t.Helper()
	if !reflect.DeepEqual(got, want) {
		t.Errorf("\n got %+v\nwant %+v", got, want)
	}
}

func expectRefusal(t *testing.T, sizer *Sizer, index int, reason error, writes ...Write) {
	t.Helper()
	_, err := sizer.Push(writes...)
	expect[error](t, err, &WriteError{index, reason})
}

func expectIdleAdvance(t *testing.T, sizer *Sizer, to time.Time) {
	t.Helper()
	days, err := sizer.Advance(to)
	expect(t, days, nil)
	expect(t, err, nil)
}

// expectBreaches checks the first interval's links at the flush.
func expectBreaches(t *testing.T, final Final, want ...Breaches) {
	t.Helper()
	var got []Breaches
	for _, link := range final.Backlogs[0].Links {
		got = append(got, link.Breaches)
	}
	expect(t, got, want)
}

// expectAsQuick fails if a job takes more than four times as long as its baseline. It compares the
// best of a few tries, since a busy machine can hold up any one of them.
func expectAsQuick(t *testing.T, job, baseline func()) {
	t.Helper()
	timed := func(f func()) time.Duration {
		began := time.Now()
		f()
		return time.Since(began)
	}
	got, usual := Forever, Forever
	for range 5 {
		got, usual = min(got, timed(job)), min(usual, timed(baseline))
		if got <= 4*usual {
			return
		}
	}
	t.Errorf("took %v, against %v", got, usual)
}
