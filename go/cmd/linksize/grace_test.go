package main

import (
	"io"
	"regexp"
	"strings"
	"testing"
)

// runLines returns the exit code, and all that's printed, with single spaces.
func runLines(args string, lines ...string) (int, string) {
	var out strings.Builder
	code := run(strings.Fields(args), strings.NewReader(strings.Join(lines, "\n")), &out, &out)
	return code, regexp.MustCompile(` +`).ReplaceAllString(out.String(), " ")
}

func TestAStudyStartsAtTheEarliestWrite(t *testing.T) {
	lines := []string{"2027-01-04T09:05:02Z,1,0,60000000", "2027-01-04T09:05:00Z,2,0,60000000", "2027-01-04T09:05:01Z,3,0,60000000"}
	code, text := runLines("-intervals 10m -mbps 8 -grace 2s", lines...)
	if code != 0 || !strings.HasPrefix(text, "2027-01-04 09:05:00 to 2027-01-04 09:05:02: 180.0 MB written\n") ||
		!strings.HasSuffix(text, "\n 10m0s 8 180.0 MB 7m58s 8m0s 180.0 MB in 2s from Jan 4 09:05:00\n") {
		t.Errorf("exit %d, with:\n%s", code, text)
	}
	if code, text := runLines("-intervals 10m -mbps 8", lines...); code != 1 || !strings.HasPrefix(text, "linksize: line 2: the time is before") {
		t.Errorf("exit %d, with:\n%s", code, text)
	}
}

func TestALateTraceIsReportedAsTheSortedOneIs(t *testing.T) {
	for name, c := range map[string]struct{ args, late, sorted string }{
		"the earliest write is the last": {"-grace 2s",
			"04T09:05:01Z 04T09:05:02Z 04T09:05:00.5Z 04T09:05:00Z", "04T09:05:00Z 04T09:05:00.5Z 04T09:05:01Z 04T09:05:02Z"},
		"writes follow those that were read ahead": {"-grace 2s",
			"04T09:05:01Z 04T09:05:00Z 04T09:05:09Z 04T09:05:07Z 06T00:00:00Z", "04T09:05:00Z 04T09:05:01Z 04T09:05:07Z 04T09:05:09Z 06T00:00:00Z"},
		"the first line's offset decides midnight": {"-grace 2s",
			"05T00:00:01+02:00 04T21:59:59Z", "04T23:59:59+02:00 05T00:00:01+02:00"},
		"the flush has several days": {"-grace 100h",
			"07T12:00:00Z 04T12:00:00Z 05T12:00:00Z", "04T12:00:00Z 05T12:00:00Z 07T12:00:00Z"},
		"nanoseconds are dropped": {"-grace 2s",
			"04T09:05:02.000000999Z 04T09:05:00Z", "04T09:05:00Z 04T09:05:02Z"},
		"the first line is no jump": {"-grace 2s -max-gap 300ms",
			"04T09:05:02Z 04T09:05:00Z 04T09:05:02.3Z", "04T09:05:00Z 04T09:05:02Z 04T09:05:02.3Z"},
		"even by default": {"-grace 20000h",
			"04T00:00:00Z 2025-06-01T00:00:00Z", "2025-06-01T00:00:00Z 04T00:00:00Z"},
	} {
		code, got := runLines("-limit 2h "+c.args, linesAt(c.late)...)
		wantCode, want := runLines("-limit 2h -max-gap 20000h", linesAt(c.sorted)...)
		if code != 0 || wantCode != 0 || got != want {
			t.Errorf("%s: exit %d, with:\n%s\nagainst:\n%s", name, code, got, want)
		}
	}
}

// linesAt gives a write for each time, which is in January 2027 if it begins with its day.
func linesAt(times string) (lines []string) {
	for _, when := range strings.Fields(times) {
		if when[2] == 'T' {
			when = "2027-01-" + when
		}
		lines = append(lines, when+",1,0,60000000")
	}
	return lines
}

func TestReadingAheadStillBlamesTheFirstBadLine(t *testing.T) {
	for _, c := range []struct {
		lines   []string
		message string
	}{
		{linesAt("04T09:05:02Z 04T09:04:59.999999Z 04T09:05:00Z"), "line 2: the time is before"},
		{linesAt("04T09:05:02Z 04T09:05:01Z 04T09:05:00Z 04T09:04:59Z"), "line 4: the time is before"},
		{linesAt("04T09:05:02Z 04T09:05:03Z 04T09:05:00.5Z"), "line 3: the time is before"},
		{linesAt("04T09:05:02Z 04T09:05:01Z 04T09:05:03.000001Z"), "line 3: the time jumps"},
		{linesAt("1970-01-01T00:00:00Z 1969-12-31T23:59:59Z"), "line 2: the time isn't in the years"},
		{linesAt("1969-12-31T23:59:59Z 1970-01-01T00:00:00Z noon"), "line 1: can't start"},
		{linesAt("9999-12-31T23:00:00-01:00 9999-12-31T23:59:59Z"), "line 1: the time isn't in the years"},
		{linesAt("04T09:05:02Z 04T09:05:01Z noon 04T09:05:00Z"), "line 3: parsing time"},
		{append([]string{"# a comment", "2027-01-04T09:05:02Z,1,-1,1"}, linesAt("04T09:05:01Z noon")...), "line 2: the offset"},
	} {
		if code, text := runLines("-grace 2s -max-gap 1s", c.lines...); code != 1 || !strings.HasPrefix(text, "linksize: "+c.message) {
			t.Errorf("%q: exit %d, with %q", c.lines, code, text)
		}
	}
}

type readerFunc func([]byte) (int, error)

func (f readerFunc) Read(p []byte) (int, error) { return f(p) }

func TestADayIsPrintedBeforeTheTraceEnds(t *testing.T) {
	for args, times := range map[string]string{"": "04T09:00:00Z 05T00:00:00Z", "-grace 2s": "04T09:00:01Z 04T09:00:00Z 05T00:00:02Z"} {
		var out strings.Builder
		end := readerFunc(func([]byte) (int, error) {
			if !strings.HasPrefix(out.String(), "2027-01-04 09:00:00 to 2027-01-05 00:00:00") {
				t.Errorf("%q: so far it has printed %q", args, &out)
			}
			return 0, io.EOF
		})
		run(strings.Fields(args), io.MultiReader(strings.NewReader(strings.Join(linesAt(times), "\n")+"\n"), end), &out, &out)
	}
}
