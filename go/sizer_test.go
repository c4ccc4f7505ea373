package linksizer

import (
	"errors"
	"math"
	"reflect"
	"sync"
	"testing"
	"time"
)

var start = time.Date(2027, 1, 4, 0, 0, 0, 0, time.FixedZone("CET", 3600))

func at(hours float64) time.Time { return start.Add(time.Duration(hours * float64(time.Hour))) }

// hourly copies every hour, over a link that sends a byte a second.
func hourly() Config {
	return Config{Start: start, Intervals: []time.Duration{time.Hour}, BitsPerSecond: []int64{8}}
}

func must[T any](value T, err error) T {
	if err != nil {
		panic(err)
	}
	return value
}

func expect[T any](t *testing.T, got, want T) {
	t.Helper()
	if !reflect.DeepEqual(got, want) {
		t.Errorf("\n got %+v\nwant %+v", got, want)
	}
}

func TestEveryFieldOfTheReportsReachesGo(t *testing.T) {
	sizer := must(New(hourly()))
	expect(t, must(sizer.Push()), nil)
	expect(t, must(sizer.Push(Write{at(22), 1, 0, 7200}, Write{at(22.5), 1, 3600, 7200}, Write{at(22.5), 2, 0, 3600})), nil)
	bursts := []Burst{{at(22), at(22.5), 14400, 10800}}

	expect(t, must(sizer.Advance(at(26))), []Day{{start, at(24), 18000, []Comparison{
		{time.Hour, 14400, []Link{{8, 0, 3600, 10800, Peak{2 * time.Hour, at(24), bursts}}}},
	}}})
	expect(t, must(sizer.Flush()), Final{
		End: at(26),
		LastDay: &Day{at(24), at(26), 0, []Comparison{
			{time.Hour, 0, []Link{{8, 10800, 7200, 3600, Peak{4 * time.Hour, at(26), bursts}}}},
		}},
		Backlogs: []Backlog{{time.Hour, []Leftover{{8, 3600, time.Hour, Peak{5 * time.Hour, at(27), bursts}}}}},
	})
}

func TestRefusedWritesChangeNothing(t *testing.T) {
	sizer := must(New(hourly()))
	for _, c := range []struct {
		write Write
		want  error
	}{
		{Write{}, ErrBadTime},
		{Write{Time: time.Unix(start.Unix()+7200+1<<58, 0)}, ErrBadTime}, // Its microseconds wrap to a valid time.
		{Write{Time: start}, ErrOutOfOrder},
		{Write{Time: start.AddDate(2, 0, 0)}, ErrGapTooLong},
		{Write{Time: at(1), Offset: -1}, ErrBadRange},
		{Write{Time: at(1), Length: math.MaxInt64}, ErrTooManyBytes},
	} {
		_, err := sizer.Push(Write{Time: at(1), Length: 1}, c.write)
		expect[error](t, err, &WriteError{1, c.want})
		expect(t, errors.Is(err, c.want), true)
	}
	_, err := sizer.Advance(at(-1))
	expect(t, err, ErrOutOfOrder)
	expect(t, must(sizer.Flush()), Final{End: start, Backlogs: []Backlog{{time.Hour, []Leftover{{BitsPerSecond: 8}}}}})
}

func TestBadConfigsAreRefused(t *testing.T) {
	for i, spoil := range []func(*Config){
		func(c *Config) { c.Start = time.Time{} },
		func(c *Config) { c.Start = start.In(time.FixedZone("", 86400)) },
		func(c *Config) { c.Intervals = nil },
		func(c *Config) { c.Intervals[0] = 1500 * time.Nanosecond },
		func(c *Config) { c.BitsPerSecond = nil },
		func(c *Config) { c.BitsPerSecond[0] = 0 },
		func(c *Config) { c.MaxBursts = -1 },
		func(c *Config) { c.MaxGap = -1 },
	} {
		config := hourly()
		spoil(&config)
		if _, err := New(config); !errors.Is(err, ErrConfig) {
			t.Errorf("config %d: %v", i, err)
		}
	}
}

func TestAHopelessLinkTakesForever(t *testing.T) {
	for _, length := range []int64{1 << 40, math.MaxInt64} {
		sizer := must(New(hourly()))
		must(sizer.Push(Write{Time: start, Length: length}))
		link := must(sizer.Flush()).Backlogs[0].Links[0]
		expect(t, []any{link.UnsentBytes, link.DrainTime, link.Worst.Lag}, []any{length, Forever, Forever})
	}
}

func TestAFlushRacingWithPushesLosesNoAcceptedWrite(t *testing.T) {
	sizer := must(New(hourly()))
	accepted := make([]int64, 8)
	var running, done sync.WaitGroup
	for disk := range accepted {
		running.Add(1)
		done.Add(1)
		go func() {
			defer done.Done()
			defer sizer.Close()
			for {
				if _, err := sizer.Push(Write{start, int64(disk), accepted[disk], 1}); err != nil {
					expect(t, err, ErrClosed)
					return
				}
				if accepted[disk]++; accepted[disk] == 2000 {
					running.Done()
				}
			}
		}()
	}
	running.Wait()
	final := must(sizer.Flush())
	done.Wait()

	var total int64
	for _, count := range accepted {
		total += count
	}
	expect(t, final.Backlogs[0].Links[0].UnsentBytes, total)
	_, err := sizer.Flush()
	expect(t, err, ErrClosed)
}
