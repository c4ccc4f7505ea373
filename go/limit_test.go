package linksizer

import (
	"math"
	"testing"
	"time"
)

type dayOver struct {
	timeOver      time.Duration
	breachesBegun int64
}

// expectDaysOver checks the first link of the first interval.
func expectDaysOver(t *testing.T, days []Day, want ...dayOver) {
	t.Helper()
	var got []dayOver
	for _, day := range days {
		link := day.Comparisons[0].Links[0]
		got = append(got, dayOver{timeOver: link.TimeOver, breachesBegun: link.BreachesBegun})
	}
	expect(t, got, want)
}

// expectNeeds checks the first interval's speed for each day, and at the flush, which agrees with the last.
func expectNeeds(t *testing.T, days []Day, final Final, megabits []int64, forcedBy ...Burst) {
	t.Helper()
	expect(t, len(days), len(megabits))
	var need Need
	for i, day := range days {
		need = Need{BitsPerSecond: megabits[i] * 1e6}
		expect(t, day.Comparisons[0].Needed, need)
	}
	expect(t, final.Backlogs[0].Needed, need)
	expect(t, final.Backlogs[0].ForcedBy, forcedBy)
	expect(t, final.Recommendation, &Recommendation{Interval: 10 * minute, BitsPerSecond: need.BitsPerSecond})
}

func TestALagEqualToTheLimitIsWithinIt(t *testing.T) {
	first, overwrite := write(at("09:00"), 3e9), write(at("09:05"), 3e9)
	days, final := study(copyEvery(10*minute, 8e6, 20e6).withLimit(30*minute), at("12:00"), first, overwrite)
	expectBreaches(t, final,
		Breaches{TimeOver: 30 * minute, Count: 1, Longest: 30 * minute, LongestStart: at("09:30")}, Breaches{})
	expect(t, days[0].Comparisons[0].Links[1].Worst.Lag, 30*minute)
	burst := Burst{FirstWrite: at("09:00"), LastWrite: at("09:05"), Bytes: 3e9, ExcessBytes: 1_575_000_000}
	expectNeeds(t, days, final, []int64{20}, burst)

	config := copyEvery(10*minute, 8e6).withLimit(30 * minute)
	days, final = study(config, at("12:00"), first, overwrite)
	expectNeeds(t, days, final, []int64{20}, burst)

	days, final = study(config.withStep(50e6), at("12:00"), first, overwrite)
	expectNeeds(t, days, final, []int64{50})

	overwrite.Length++
	days, final = study(copyEvery(10*minute, 20e6).withLimit(30*minute), at("12:00"), first, overwrite)
	expectBreaches(t, final,
		Breaches{TimeOver: time.Microsecond, Count: 1, Longest: time.Microsecond, LongestStart: at("09:30")})
	expectNeeds(t, days, final, []int64{21},
		Burst{FirstWrite: at("09:00"), LastWrite: at("09:05"), Bytes: 3e9 + 1, ExcessBytes: 1.5e9 + 1})
}

func TestBreachesThatTouchAreOne(t *testing.T) {
	config := copyEvery(10*minute, 20e6, 24e6, 30e6).withLimit(30 * minute)
	days, final := study(config, at("12:00"), write(at("09:00"), 3e9), write(at("09:10"), 3e9), write(at("09:20"), 3e9))
	expectBreaches(t, final,
		Breaches{TimeOver: 30 * minute, Count: 1, Longest: 30 * minute, LongestStart: at("09:40")},
		Breaches{TimeOver: 13*minute + 20*second, Count: 2, Longest: 10 * minute, LongestStart: at("09:50")},
		Breaches{})
	expectNeeds(t, days, final, []int64{30},
		Burst{FirstWrite: at("09:00"), LastWrite: at("09:20"), Bytes: 9e9, ExcessBytes: 2_475_000_000})
}

func TestABreachIsSplitAtMidnightAndRunsOnInTheDrain(t *testing.T) {
	config := copyEvery(10*minute, 8e6).withLimit(30 * minute)
	days, final := study(config, at("24:05"), write(at("23:20"), 3e9))
	expectDaysOver(t, days, dayOver{timeOver: 10 * minute, breachesBegun: 1}, dayOver{timeOver: 5 * minute})
	expectBreaches(t, final,
		Breaches{TimeOver: 30 * minute, DrainTimeOver: 15 * minute, Count: 1, Longest: 30 * minute, LongestStart: at("23:50")})
	expectNeeds(t, days, final, []int64{20, 20},
		Burst{FirstWrite: at("23:20"), LastWrite: at("23:20"), Bytes: 3e9, ExcessBytes: 1_575_000_000})

	days, final = study(config, at("24:05"), write(at("23:30"), 3e9))
	expectDaysOver(t, days, dayOver{}, dayOver{timeOver: 5 * minute, breachesBegun: 1})
	expectBreaches(t, final,
		Breaches{TimeOver: 30 * minute, DrainTimeOver: 25 * minute, Count: 1, Longest: 30 * minute, LongestStart: at("24:00")})
	expectNeeds(t, days, final, []int64{20, 20},
		Burst{FirstWrite: at("23:30"), LastWrite: at("23:30"), Bytes: 3e9, ExcessBytes: 1_575_000_000})
}

func TestThreeDaysWithATie(t *testing.T) {
	config := copyEvery(10*minute, 8e6).withLimit(30 * minute)
	days, final := study(config, at("60:00"), write(at("09:00"), 3e9), write(at("33:00"), 6e9), write(at("57:00"), 6e9))
	expectDaysOver(t, days,
		dayOver{timeOver: 30 * minute, breachesBegun: 1},
		dayOver{timeOver: 80 * minute, breachesBegun: 1},
		dayOver{timeOver: 80 * minute, breachesBegun: 1})
	expectBreaches(t, final, Breaches{TimeOver: 190 * minute, Count: 3, Longest: 80 * minute, LongestStart: at("33:30")})
	expectNeeds(t, days, final, []int64{20, 40, 40},
		Burst{FirstWrite: at("33:00"), LastWrite: at("33:00"), Bytes: 6e9, ExcessBytes: 3_075_000_000})
}

func TestOverwritesDecideTheInterval(t *testing.T) {
	var writes []Write
	for n := range time.Duration(12) {
		writes = append(writes, write(at("09:00").Add(5*n*minute), 3e9))
	}
	config := copyEvery(10*minute, 8e6).withLimit(30 * minute)
	check := func(want *Recommendation, needs ...Need) {
		t.Helper()
		days, final := study(config, at("09:55"), writes...)
		for i, need := range needs {
			expect(t, days[0].Comparisons[i].Needed, need)
			expect(t, final.Backlogs[i].Needed, need)
		}
		expect(t, final.Backlogs[0].ForcedBy, nil)
		expect(t, final.Recommendation, want)
	}

	config.Intervals = []time.Duration{30 * minute, 15 * minute, 5 * minute}
	check(&Recommendation{Interval: 15 * minute, BitsPerSecond: 27e6},
		Need{Impossible: true}, Need{BitsPerSecond: 27e6}, Need{BitsPerSecond: 60e6})
	config.Step = 100e6
	check(&Recommendation{Interval: 5 * minute, BitsPerSecond: 100e6},
		Need{Impossible: true}, Need{BitsPerSecond: 100e6}, Need{BitsPerSecond: 100e6})
	config.Intervals = config.Intervals[:1]
	check(nil, Need{Impossible: true})
}

func TestNothingWritten(t *testing.T) {
	days, final := study(copyEvery(10*minute, 8e6).withLimit(30*minute), at("12:00"))
	expectDaysOver(t, days, dayOver{})
	expectBreaches(t, final, Breaches{})
	expectNeeds(t, days, final, []int64{1})
}

func TestAHopelessLinkIsOverTheLimitForever(t *testing.T) {
	_, final := study(copyEvery(hour, 8).withLimit(2*hour), start, write(start, math.MaxInt64))
	expectBreaches(t, final,
		Breaches{TimeOver: Forever, DrainTimeOver: Forever, Count: 1, Longest: Forever, LongestStart: at("02:00")})
}

func TestTheKeepUpSpeedIsTheAverageOverTheStudysLength(t *testing.T) {
	var writes []Write
	for n := range int64(120) {
		writes = append(writes, Write{at("09:00").Add(time.Duration(n) * minute), 1, n * 750e6, 750e6})
	}
	config := copyEvery(5*minute, 8e6).withStart(at("09:00")).withLimit(2 * hour)
	for end, keepUp := range map[time.Time]int64{at("11:00"): 100e6, at("33:00"): 9e6} {
		_, final := study(config, end, writes...)
		expect(t, final.Backlogs[0].KeepUp, Need{BitsPerSecond: keepUp})
		expect(t, final.Backlogs[0].Needed, Need{BitsPerSecond: 53e6})
	}

	_, final := study(config, config.Start)
	expect(t, final.Backlogs[0].KeepUp, Need{BitsPerSecond: 1e6})
}

func TestAnIntervalMayHaveOnlyOneOfItsTwoSpeeds(t *testing.T) {
	config := Config{Start: start, Intervals: []time.Duration{second, 20 * second}, BitsPerSecond: []int64{8e6}, Limit: 11 * second}
	_, final := study(config, start, write(start, 5e18))
	short, long := final.Backlogs[0], final.Backlogs[1]
	expect(t, []Need{short.Needed, short.KeepUp}, []Need{{BitsPerSecond: 4e18}, {Impossible: true}})
	expect(t, []Need{long.Needed, long.KeepUp}, []Need{{Impossible: true}, {BitsPerSecond: 2e18}})
}
