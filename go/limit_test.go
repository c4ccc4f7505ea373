package linksizer

import (
	"math"
	"testing"
	"time"
)

type dayOver struct {
	time  time.Duration
	begun int64
}

// expectDaysOver checks the first link of the first interval.
func expectDaysOver(t *testing.T, days []Day, want ...dayOver) {
	t.Helper()
	var got []dayOver
	for _, day := range days {
		link := day.Comparisons[0].Links[0]
		got = append(got, dayOver{link.TimeOver, link.BreachesBegun})
	}
	expect(t, got, want)
}

// expectNeeds checks the first interval's speed for each day, and at the flush, which agrees with the last.
func expectNeeds(t *testing.T, days []Day, final Final, megabits []int64, forcedBy ...Burst) {
	t.Helper()
	expect(t, len(days), len(megabits))
	var need Need
	for i, day := range days {
		need = Need{BitsPerSecond: megabits[i] * 1e6}
		expect(t, day.Comparisons[0].Needed, need)
	}
	expect(t, final.Backlogs[0].Needed, need)
	expect(t, final.Backlogs[0].ForcedBy, forcedBy)
	expect(t, final.Recommendation, &Recommendation{10 * minute, need.BitsPerSecond})
}

func TestALagEqualToTheLimitIsWithinIt(t *testing.T) {
	first, second := write(clock(9, 0), 3e9), write(clock(9, 5), 3e9)
	days, final := study(limited(8, 20), clock(12, 0), first, second)
	expectBreaches(t, final, Breaches{30 * minute, 0, 1, 30 * minute, clock(9, 30)}, Breaches{})
	expect(t, days[0].Comparisons[0].Links[1].Worst.Lag, 30*minute)
	burst := Burst{clock(9, 0), clock(9, 5), 3e9, 1_575_000_000}
	expectNeeds(t, days, final, []int64{20}, burst)

	config := limited(8)
	days, final = study(config, clock(12, 0), first, second)
	expectNeeds(t, days, final, []int64{20}, burst)

	config.Step = 50e6
	days, final = study(config, clock(12, 0), first, second)
	expectNeeds(t, days, final, []int64{50})

	second.Length++
	days, final = study(limited(20), clock(12, 0), first, second)
	expectBreaches(t, final, Breaches{time.Microsecond, 0, 1, time.Microsecond, clock(9, 30)})
	expectNeeds(t, days, final, []int64{21}, Burst{clock(9, 0), clock(9, 5), 3e9 + 1, 1.5e9 + 1})
}

func TestBreachesThatTouchAreOne(t *testing.T) {
	days, final := study(limited(20, 24, 30), clock(12, 0), write(clock(9, 0), 3e9), write(clock(9, 10), 3e9), write(clock(9, 20), 3e9))
	expectBreaches(t, final,
		Breaches{30 * minute, 0, 1, 30 * minute, clock(9, 40)},
		Breaches{13*minute + 20*time.Second, 0, 2, 10 * minute, clock(9, 50)},
		Breaches{})
	expectNeeds(t, days, final, []int64{30}, Burst{clock(9, 0), clock(9, 20), 9e9, 2_475_000_000})
}

func TestABreachIsSplitAtMidnightAndRunsOnInTheDrain(t *testing.T) {
	days, final := study(limited(8), clock(24, 5), write(clock(23, 20), 3e9))
	expectDaysOver(t, days, dayOver{10 * minute, 1}, dayOver{5 * minute, 0})
	expectBreaches(t, final, Breaches{30 * minute, 15 * minute, 1, 30 * minute, clock(23, 50)})
	expectNeeds(t, days, final, []int64{20, 20}, Burst{clock(23, 20), clock(23, 20), 3e9, 1_575_000_000})

	days, final = study(limited(8), clock(24, 5), write(clock(23, 30), 3e9))
	expectDaysOver(t, days, dayOver{0, 0}, dayOver{5 * minute, 1})
	expectBreaches(t, final, Breaches{30 * minute, 25 * minute, 1, 30 * minute, clock(24, 0)})
	expectNeeds(t, days, final, []int64{20, 20}, Burst{clock(23, 30), clock(23, 30), 3e9, 1_575_000_000})
}

func TestThreeDaysWithATie(t *testing.T) {
	days, final := study(limited(8), clock(60, 0), write(clock(9, 0), 3e9), write(clock(33, 0), 6e9), write(clock(57, 0), 6e9))
	expectDaysOver(t, days, dayOver{30 * minute, 1}, dayOver{80 * minute, 1}, dayOver{80 * minute, 1})
	expectBreaches(t, final, Breaches{190 * minute, 0, 3, 80 * minute, clock(33, 30)})
	expectNeeds(t, days, final, []int64{20, 40, 40}, Burst{clock(33, 0), clock(33, 0), 6e9, 3_075_000_000})
}

func TestOverwritesDecideTheInterval(t *testing.T) {
	var writes []Write
	for n := range time.Duration(12) {
		writes = append(writes, write(clock(9, 5*n), 3e9))
	}
	config := limited(8)
	check := func(want *Recommendation, needs ...Need) {
		t.Helper()
		days, final := study(config, clock(9, 55), writes...)
		for i, need := range needs {
			expect(t, days[0].Comparisons[i].Needed, need)
			expect(t, final.Backlogs[i].Needed, need)
		}
		expect(t, final.Backlogs[0].ForcedBy, nil)
		expect(t, final.Recommendation, want)
	}

	config.Intervals = []time.Duration{30 * minute, 15 * minute, 5 * minute}
	check(&Recommendation{15 * minute, 27e6}, Need{0, true}, Need{27e6, false}, Need{60e6, false})
	config.Step = 100e6
	check(&Recommendation{5 * minute, 100e6}, Need{0, true}, Need{100e6, false}, Need{100e6, false})
	config.Intervals = config.Intervals[:1]
	check(nil, Need{0, true})
}

func TestNothingWritten(t *testing.T) {
	days, final := study(limited(8), clock(12, 0))
	expectDaysOver(t, days, dayOver{})
	expectBreaches(t, final, Breaches{})
	expectNeeds(t, days, final, []int64{1})
}

func TestAHopelessLinkIsOverTheLimitForever(t *testing.T) {
	config := hourly()
	config.Limit = 2 * time.Hour
	_, final := study(config, start, write(start, math.MaxInt64))
	expectBreaches(t, final, Breaches{Forever, Forever, 1, Forever, at(2)})
}

func TestTheKeepUpSpeedIsTheAverageOverTheStudysLength(t *testing.T) {
	var writes []Write
	for n := range int64(120) {
		writes = append(writes, Write{clock(9, time.Duration(n)), 1, n * 750e6, 750e6})
	}
	config := Config{Start: clock(9, 0), Intervals: []time.Duration{5 * minute}, BitsPerSecond: []int64{8e6}, Limit: 2 * time.Hour}
	for end, keepUp := range map[time.Time]int64{clock(11, 0): 100e6, clock(33, 0): 9e6} {
		_, final := study(config, end, writes...)
		expect(t, final.Backlogs[0].KeepUp, Need{BitsPerSecond: keepUp})
		expect(t, final.Backlogs[0].Needed, Need{BitsPerSecond: 53e6})
	}

	_, final := study(config, config.Start)
	expect(t, final.Backlogs[0].KeepUp, Need{BitsPerSecond: 1e6})
}

func TestAnIntervalMayHaveOnlyOneOfItsTwoSpeeds(t *testing.T) {
	config := Config{Start: start, Intervals: []time.Duration{second, 20 * second}, BitsPerSecond: []int64{8e6}, Limit: 11 * second}
	_, final := study(config, start, write(start, 5e18))
	short, long := final.Backlogs[0], final.Backlogs[1]
	expect(t, []Need{short.Needed, short.KeepUp}, []Need{{4e18, false}, {0, true}})
	expect(t, []Need{long.Needed, long.KeepUp}, []Need{{0, true}, {2e18, false}})
}
