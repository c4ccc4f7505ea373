package main

import (
	"slices"
	"strings"
	"testing"
)

// expectFlushRows checks all the rows of the flush's first table, with single spaces.
func expectFlushRows(t *testing.T, got result, want ...string) {
	t.Helper()
	_, flush, _ := strings.Cut(got.text(), "worst lag overall bursts responsible\n")
	var rows []string
	for _, line := range strings.Split(flush, "\n") {
		row, isRow := strings.CutPrefix(line, " ")
		if !isRow {
			break
		}
		rows = append(rows, row)
	}
	if got.code != 0 || !slices.Equal(rows, want) {
		t.Errorf("want %q, got %v", want, got)
	}
}

func TestSeveralBurstsAreNamedLargestFirst(t *testing.T) {
	lines := []string{
		traceLine("04T09:00:00Z", 1, 0, 3000e6), traceLine("04T09:20:00Z", 2, 0, 1200e6), traceLine("04T09:40:00Z", 3, 0, 2400e6),
	}
	const row = "10m0s 8 4.8 GB 1h20m0s 1h20m0s 3.0 GB in 0s from Jan 4 09:00:00"
	expectFlushRows(t, runLines("-intervals 10m -mbps 8", lines...),
		row+"; 2.4 GB in 0s from Jan 4 09:40:00; 1.2 GB in 0s from Jan 4 09:20:00")
	expectFlushRows(t, runLines("-intervals 10m -mbps 8 -bursts 1", lines...), row)
}

func TestASettingThatIsListedTwiceGetsEqualRowsAndOneWarning(t *testing.T) {
	got := runLines("-intervals 10m,10m -mbps 8,8 -limit 30m", traceLine("04T09:00:00Z", 1, 0, 1500e6))
	const row = "10m0s 8 1.5 GB 35m0s 35m0s 1.5 GB in 0s from Jan 4 09:00:00"
	expectFlushRows(t, got, row, row, row, row)

	const ending = "\n\nWarning: the disks changed faster than 10 Mbit/s. If that goes on, keeping up takes 20 Mbit/s.\n" +
		"To stay within 30m0s, buy 10 Mbit/s and copy every 10m0s.\n"
	if !strings.HasSuffix(got.text(), ending) || strings.Count(got.text(), "Warning") != 1 {
		t.Error(got)
	}
}

func TestASizeTakesTheNextUnitOnceItRoundsToAThousand(t *testing.T) {
	for length, want := range map[int64]string{999: "999 B", 1000: "1.0 kB", 999_949: "999.9 kB", 999_950: "1.0 MB"} {
		got := runLines("", traceLine("04T09:00:00Z", 1, 0, length))
		if got.code != 0 || !strings.HasPrefix(got.out, "2027-01-04 09:00:00 to 2027-01-04 09:00:00: "+want+" written\n") {
			t.Errorf("%d: %v", length, got)
		}
	}
}

func TestAHopelessLinkTakesCenturies(t *testing.T) {
	expectFlushRows(t, runLines("-intervals 10m -mbps 0.000001", traceLine("04T09:00:00Z", 1, 0, 10_000e6)),
		"10m0s 0.000001 10.0 GB centuries centuries 10.0 GB in 0s from Jan 4 09:00:00")
}

func TestDaysKeepTheFirstOffsetWhenTheClocksChangeAndATieNamesTheEarlierBurst(t *testing.T) {
	got := runLines("-intervals 10m -mbps 8",
		traceLine("2027-03-27T12:00:00+01:00", 1, 0, 60e6), traceLine("2027-03-29T00:30:00+02:00", 1, 0, 60e6))
	if strings.Count(got.out, " written\n") != 2 ||
		!strings.Contains(got.out, "\n\n2027-03-28 00:00:00 to 2027-03-28 23:30:00: 60.0 MB written\n") {
		t.Error(got)
	}
	expectFlushRows(t, got, "10m0s 8 60.0 MB 11m0s 11m0s 60.0 MB in 0s from Mar 27 12:00:00")
}
