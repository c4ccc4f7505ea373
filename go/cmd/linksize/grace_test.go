package main

import (
	"io"
	"strings"
	"testing"
)

// oneWriteEach gives the same write at each of some times, which are separated by spaces.
func oneWriteEach(times string) (lines []string) {
	for _, when := range strings.Fields(times) {
		lines = append(lines, traceLine(when, 1, 0, 60e6))
	}
	return lines
}

func TestAStudyStartsAtTheEarliestWrite(t *testing.T) {
	lines := []string{
		traceLine("04T09:05:02Z", 1, 0, 60e6), traceLine("04T09:05:00Z", 2, 0, 60e6), traceLine("04T09:05:01Z", 3, 0, 60e6),
	}
	got := runLines("-intervals 10m -mbps 8 -grace 2s", lines...)
	if got.code != 0 || !strings.HasPrefix(got.text(), "2027-01-04 09:05:00 to 2027-01-04 09:05:02: 180.0 MB written\n") ||
		!strings.HasSuffix(got.text(), "\n 10m0s 8 180.0 MB 7m58s 8m0s 180.0 MB in 2s from Jan 4 09:05:00\n") {
		t.Error(got)
	}
	if got := runLines("-intervals 10m -mbps 8", lines...); got.code != 1 || !strings.HasPrefix(got.text(), "linksize: line 2: the time is before") {
		t.Error(got)
	}
}

func TestALateTraceIsReportedAsTheSortedOneIs(t *testing.T) {
	for name, c := range map[string]struct{ args, late, sorted string }{
		"the earliest write is the last": {"-grace 2s",
			"04T09:05:01Z 04T09:05:02Z 04T09:05:00.5Z 04T09:05:00Z", "04T09:05:00Z 04T09:05:00.5Z 04T09:05:01Z 04T09:05:02Z"},
		"writes follow those that were read ahead": {"-grace 2s",
			"04T09:05:01Z 04T09:05:00Z 04T09:05:09Z 04T09:05:07Z 06T00:00:00Z", "04T09:05:00Z 04T09:05:01Z 04T09:05:07Z 04T09:05:09Z 06T00:00:00Z"},
		"the first line's offset decides midnight": {"-grace 2s",
			"05T00:00:01+02:00 04T21:59:59Z", "04T23:59:59+02:00 05T00:00:01+02:00"},
		"the flush has several days": {"-grace 100h",
			"07T12:00:00Z 04T12:00:00Z 05T12:00:00Z", "04T12:00:00Z 05T12:00:00Z 07T12:00:00Z"},
		"nanoseconds are dropped": {"-grace 2s",
			"04T09:05:02.000000999Z 04T09:05:00Z", "04T09:05:00Z 04T09:05:02Z"},
		"the first line is no jump": {"-grace 2s -max-gap 300ms",
			"04T09:05:02Z 04T09:05:00Z 04T09:05:02.3Z", "04T09:05:00Z 04T09:05:02Z 04T09:05:02.3Z"},
		"even if -max-gap has nanoseconds": {"-grace 2s -max-gap 1999ns",
			"04T09:05:00.001Z 04T09:05:00Z", "04T09:05:00Z 04T09:05:00.001Z"},
		"even by default": {"-grace 20000h",
			"04T00:00:00Z 2025-06-01T00:00:00Z", "2025-06-01T00:00:00Z 04T00:00:00Z"},
	} {
		got := runLines("-limit 2h "+c.args, oneWriteEach(c.late)...)
		want := runLines("-limit 2h -max-gap 20000h", oneWriteEach(c.sorted)...)
		if got.code != 0 || got != want {
			t.Errorf("%s: %v\nagainst %v", name, got, want)
		}
	}
}

func TestReadingAheadStillBlamesTheFirstBadLine(t *testing.T) {
	for _, c := range []struct {
		lines   []string
		message string
	}{
		{oneWriteEach("04T09:05:02Z 04T09:04:59.999999Z 04T09:05:00Z"), "line 2: the time is before"},
		{oneWriteEach("04T09:05:02Z 04T09:05:01Z 04T09:05:00Z 04T09:04:59Z"), "line 4: the time is before"},
		{oneWriteEach("04T09:05:02Z 04T09:05:03Z 04T09:05:00.5Z"), "line 3: the time is before"},
		{oneWriteEach("04T09:05:02Z 04T09:05:01Z 04T09:05:03.000001Z"), "line 3: the time jumps"},
		{oneWriteEach("1970-01-01T00:00:00Z 1969-12-31T23:59:59Z"), "line 2: the time isn't in the years"},
		{oneWriteEach("1969-12-31T23:59:59Z 1970-01-01T00:00:00Z noon"), "line 1: can't start"},
		{oneWriteEach("9999-12-31T23:00:00-01:00 9999-12-31T23:59:59Z"), "line 1: the time isn't in the years"},
		{oneWriteEach("04T09:05:02Z 04T09:05:01Z noon 04T09:05:00Z"), "line 3: parsing time"},
		{append([]string{"# a comment", "2027-01-04T09:05:02Z,1,-1,1"}, oneWriteEach("04T09:05:01Z noon")...), "line 2: the offset"},
	} {
		if got := runLines("-grace 2s -max-gap 1s", c.lines...); got.code != 1 || !strings.HasPrefix(got.text(), "linksize: "+c.message) {
			t.Errorf("%q: %v", c.lines, got)
		}
	}
}

func TestAFirstLineThatIsOutOfRangeIsRefusedHoweverManyStepsAwayItIs(t *testing.T) {
	got := runLines("-grace 48h -max-gap 1us", oneWriteEach("9999-12-31T23:00:00-01:00 9999-12-31T00:00:00Z")...)
	if got.code != 1 || !strings.HasPrefix(got.text(), "linksize: line 1: the time isn't in the years") {
		t.Error(got)
	}
}

type readerFunc func([]byte) (int, error)

func (f readerFunc) Read(p []byte) (int, error) { return f(p) }

func TestADayIsPrintedBeforeTheTraceEnds(t *testing.T) {
	for args, times := range map[string]string{"": "04T09:00:00Z 05T00:00:00Z", "-grace 2s": "04T09:00:01Z 04T09:00:00Z 05T00:00:02Z"} {
		var out strings.Builder
		end := readerFunc(func([]byte) (int, error) {
			if !strings.HasPrefix(out.String(), "2027-01-04 09:00:00 to 2027-01-05 00:00:00") {
				t.Errorf("%q: so far it has printed %q", args, &out)
			}
			return 0, io.EOF
		})
		run(strings.Fields(args), io.MultiReader(strings.NewReader(strings.Join(oneWriteEach(times), "\n")+"\n"), end), &out, &out)
	}
}
