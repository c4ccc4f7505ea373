package main

import (
	"fmt"
	"math/rand/v2"
	"regexp"
	"slices"
	"strconv"
	"strings"
	"testing"
	"time"
)

func afterNine(d time.Duration) string {
	return time.Date(2027, 1, 4, 9, 0, 0, 0, time.UTC).Add(d).Format(time.RFC3339)
}

// expectEnding checks all that follows the last blank line.
func expectEnding(t *testing.T, args string, lines []string, want ...string) {
	t.Helper()
	if got := runLines(args, lines...); got.code != 0 || !strings.HasSuffix(got.text(), "\n\n"+strings.Join(want, "\n")+"\n") {
		t.Errorf("%s: %v", args, got)
	}
}

func TestALinkThatCannotKeepUpGetsAWarning(t *testing.T) {
	var lines []string
	for n := range int64(120) {
		lines = append(lines, traceLine(afterNine(time.Duration(n)*time.Minute), 1, n*750e6, 750e6))
	}
	expectEnding(t, "-intervals 5m -limit 2h", lines,
		"Warning: the disks changed faster than 53 Mbit/s. If that goes on, keeping up takes 101 Mbit/s.",
		"To stay within 2h0m0s, buy 53 Mbit/s and copy every 5m0s.")
	expectEnding(t, "-intervals 5m -limit 2h -step 10", lines,
		"Warning: the disks changed faster than 60 Mbit/s. If that goes on, keeping up takes 110 Mbit/s.",
		"To stay within 2h0m0s, buy 60 Mbit/s and copy every 5m0s.")
	if got := runLines("-intervals 5m", lines...); got.code != 0 || strings.Contains(got.text(), "Warning") {
		t.Error(got)
	}
}

func TestAShortStudyCountsAsOneIntervalAndATieGetsNoWarning(t *testing.T) {
	lines := []string{traceLine("04T09:00:00Z", 1, 0, 1500e6), traceLine("04T09:01:00Z", 1, 0, 1500e6)}
	expectEnding(t, "-intervals 10m -limit 30m", lines,
		"Warning: the disks changed faster than 10 Mbit/s. If that goes on, keeping up takes 20 Mbit/s.",
		"To stay within 30m0s, buy 10 Mbit/s and copy every 10m0s.")
	expectEnding(t, "-intervals 10m -limit 20m", lines, "To stay within 20m0s, buy 20 Mbit/s and copy every 10m0s.")
}

func TestTheWarningSaysIfNoSpeedWillKeepUp(t *testing.T) {
	expectEnding(t, "-intervals 1s -limit 11s", []string{traceLine("04T09:00:00Z", 1, 0, 5e18)},
		"Warning: the disks changed faster than 4000000000000 Mbit/s. If that goes on, no speed will keep up.",
		"To stay within 11s, buy 4000000000000 Mbit/s and copy every 1s.")
}

// Random traces of whole megabytes and seconds, with overwrites, late lines, midnights and many ties.
func TestItWarnsJustWhenTheRecommendedLinkIsTooSlowForTheStudy(t *testing.T) {
	type write struct{ second, disk, block int64 }
	const megabits = 8 * 450 // Each write is one block of this size.
	advice := regexp.MustCompile(`buy (\d+) Mbit/s and copy every (.*)\.\n$`)
	random := rand.New(rand.NewPCG(1, 2))
	seen := map[bool]int{}
	for range 2000 {
		var writes []write
		var lines []string
		var seconds []int64
		from, spread := random.Int64N(2)*(14*3600+50*60), 1+random.Int64N(60)
		for range 1 + random.IntN(30) {
			w := write{from + 60*random.Int64N(spread), random.Int64N(2), random.Int64N(6)}
			writes, seconds = append(writes, w), append(seconds, w.second)
			lines = append(lines, traceLine(afterNine(time.Duration(w.second)*time.Second), w.disk, w.block*450e6, 450e6))
		}
		step := 1 + random.Int64N(4)
		args := fmt.Sprintf("-grace 1h -intervals 10m,1m,30m -limit %dm -step %d", 2+random.IntN(60), step)
		got := runLines(args, lines...)
		found := advice.FindStringSubmatch(got.text())
		if got.code != 0 || found == nil {
			t.Fatalf("%s, with %q: %v", args, lines, got)
		}
		speed, _ := strconv.ParseInt(found[1], 10, 64)
		duration, _ := time.ParseDuration(found[2])
		interval := int64(duration / time.Second)

		changed := map[write]bool{}
		for _, w := range writes {
			changed[write{w.second / interval, w.disk, w.block}] = true
		}
		length := max(slices.Max(seconds)-slices.Min(seconds), interval)
		keepUp := speed
		for keepUp*length < int64(len(changed))*megabits {
			keepUp += step
		}
		want := "\n\n"
		if keepUp > speed {
			want += fmt.Sprintf("Warning: the disks changed faster than %d Mbit/s. If that goes on, keeping up takes %d Mbit/s.\n", speed, keepUp)
		}
		if !strings.Contains(got.text(), want+"To stay within") {
			t.Fatalf("%s, with %q: want %q, got %v", args, lines, want, got)
		}
		seen[keepUp > speed]++
	}
	if min(seen[true], seen[false]) < 200 {
		t.Errorf("too few of one kind: %v", seen)
	}
}
