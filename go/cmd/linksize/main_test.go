package main

import (
	"fmt"
	"math"
	"os"
	"regexp"
	"strings"
	"testing"
)

func TestTheSampleTrace(t *testing.T) {
	trace, err := os.Open("testdata/trace.csv")
	if err != nil {
		t.Fatal(err)
	}
	defer trace.Close()
	want, err := os.ReadFile("testdata/report.txt")
	if err != nil {
		t.Fatal(err)
	}

	var out strings.Builder
	if code := run([]string{"-mbps", "50,1000"}, trace, &out, &out); code != 0 || out.String() != string(want) {
		t.Errorf("exit %d, with:\n%s", code, &out)
	}
}

func TestMistakesAreExplained(t *testing.T) {
	const good = "2027-01-04T09:00:00Z,1,0,10\n"
	for _, c := range []struct {
		args, trace string
		code        int
		message     string
	}{
		{"", "", 1, "the trace has no writes"},
		{"", good + "2027-01-04T08:00:00Z,1,0,10\n", 1, "line 2: the time is before"},
		{"", good + "# a comment\n2027-01-04T09:00:00Z,1,0,ten\n", 1, `line 3: "ten" isn't a whole number`},
		{"", good + "noon,1,0,10\n", 1, "line 2: parsing time"},
		{"", good + "2027-01-04T09:00:00Z,1,0\n", 1, "line 2: wrong number of fields"},
		{"", "0001-01-01T00:00:00Z,1,0,10\n" + good, 1, "line 1: "},
		{"-mbps 0", "", 2, "BitsPerSecond"},
		{"-max-gap 1h", good + "2027-01-04T11:00:00Z,1,0,10\n", 1, "line 2: the time jumps"},
		{"-mbps fast", good, 2, `"fast" isn't a speed`},
		{"-mbps 0.0000001", good, 2, "isn't a speed"},
		{"-mbps 0", good, 2, "BitsPerSecond"},
		{"-intervals 5", good, 2, "missing unit"},
		{"trace.csv", good, 2, "standard input"},
	} {
		var out, errOut strings.Builder
		code := run(strings.Fields(c.args), strings.NewReader(c.trace), &out, &errOut)
		if code != c.code || out.Len() > 0 || !strings.Contains(errOut.String(), c.message) {
			t.Errorf("%+v: exit %d, with %q and %q", c, code, &out, &errOut)
		}
	}
}

func TestABadLineLeavesOnlyTheDaysThatHadEnded(t *testing.T) {
	const good = "2027-01-04T09:00:00Z,1,0,10\n2027-01-05T09:00:00Z,1,0,10\n"
	var whole, cut, errOut strings.Builder
	run(nil, strings.NewReader(good), &whole, &errOut)
	firstDay, _, _ := strings.Cut(whole.String(), "\n\n")

	code := run(nil, strings.NewReader(good+"2027-01-06T09:00:00Z,1,0,-1\n"), &cut, &errOut)
	if code != 1 || !strings.HasPrefix(firstDay, "2027-01-04 09:00:00 to") || cut.String() != firstDay+"\n\n" {
		t.Errorf("exit %d, with %q and %q", code, &cut, &errOut)
	}
}

// The exit code and the message point to whichever is at fault, wherever it is.
func TestABadOptionOrLineGetsTheBlame(t *testing.T) {
	const good = "2027-01-04T09:00:00Z,1,0,10\n"
	check := func(args, trace string, want int, line string) {
		var out, errOut strings.Builder
		code := run(strings.Fields(args), strings.NewReader(trace), &out, &errOut)
		if code != want || out.Len() > 0 || regexp.MustCompile(`line \d+`).FindString(errOut.String()) != line {
			t.Errorf("%q, with %q: exit %d, with %q and %q", args, trace, code, &out, &errOut)
		}
	}

	traces := []string{"", good}
	for _, bad := range []string{
		"noon,1,0,10", "1969-12-31T23:59:59Z,1,0,10", "9999-12-31T23:59:59-05:00,1,0,10", "2027-01-04T09:00:00+24:00,1,0,10",
		"2027-01-04T09:00:00Z,sda,0,10", "2027-01-04T09:00:00Z,1,-1,10", "2027-01-04T09:00:00Z,1,0,-1", "2027-01-04T09:00:00Z,1,0",
	} {
		for i, before := range []string{"", good, "# a comment\n\n"} {
			trace := before + bad + "\n" + good
			check("", trace, 1, fmt.Sprint("line ", i+1))
			traces = append(traces, trace)
		}
	}
	for _, args := range []string{"-mbps fast", "-mbps 0", "-intervals 5", "-intervals 0s", "-intervals 1ns", "-bursts -1", "-max-gap -1h"} {
		for _, trace := range traces {
			check(args, trace, 2, "")
		}
	}
}

func TestASpeedIsItsNumberOfMegabits(t *testing.T) {
	for text, want := range map[string]int64{
		"10": 10e6, "010": 10e6, "1.544": 1_544_000, "0.000001": 1, "9223372036854.775807": math.MaxInt64, "1e3": 1e9, "0x10": 16e6,
	} {
		if got, err := parseMegabits(text); got != want || err != nil {
			t.Errorf("%s: got %d, %v", text, got, err)
		}
	}
}
