package main

import (
	"errors"
	"fmt"
	"math"
	"os"
	"regexp"
	"strings"
	"testing"
)

func TestTheSampleTrace(t *testing.T) {
	expectReport(t, "-mbps 50,1000", "report.txt")
	expectReport(t, "-mbps 50,1000 -limit 0 -step 10", "report.txt")
	expectReport(t, "-intervals 5m,1h -mbps 50,1000 -limit 2h", "limit.txt")
	expectReport(t, "-intervals 5m,1h -mbps 50,1000 -limit 1.5h30m -step 0", "limit.txt")
}

func expectReport(t *testing.T, args, name string) {
	t.Helper()
	trace, err := os.ReadFile("testdata/trace.csv")
	if err != nil {
		t.Fatal(err)
	}
	want, err := os.ReadFile("testdata/" + name)
	if err != nil {
		t.Fatal(err)
	}

	if got := runLines(args, string(trace)); got != (result{out: string(want)}) {
		t.Errorf("%s: %v", args, got)
	}
}

func TestALimitEndsWithARecommendation(t *testing.T) {
	const most = "9223372036854.775807"
	for _, c := range []struct{ args, length, row, sentence string }{
		{"-intervals 10m -limit 30m -step 0.000001", "3000000001", "10m0s 20.000001 Mbit/s 3.0 GB in 0s from Jan 4 09:00:00",
			"To stay within 30m0s, buy 20.000001 Mbit/s and copy every 10m0s."},
		{"-intervals 30m,10m -limit 30m -step 100", "3000000000", "30m0s no speed will do -",
			"To stay within 30m0s, buy 100 Mbit/s and copy every 10m0s."},
		{"-intervals 30m -limit 30m", "1", "30m0s no speed will do -",
			"No speed will stay within 30m0s with any of these intervals."},
		{"-intervals 1s -limit 9s -step 0.000001 -mbps " + most, "9223372036854775807", "1s " + most + " 0s 0s 0 -",
			"To stay within 9s, buy " + most + " Mbit/s and copy every 1s."},
	} {
		got := runLines(c.args, "2027-01-04T09:00:00Z,1,0,"+c.length)
		if got.code != 0 || !strings.Contains(got.text(), "\n "+c.row+"\n") || !strings.HasSuffix(got.text(), "\n"+c.sentence+"\n") {
			t.Errorf("%s: %v", c.args, got)
		}
	}
}

func TestMistakesAreExplained(t *testing.T) {
	const good = "2027-01-04T09:00:00Z,1,0,10\n"
	for _, c := range []struct {
		args, trace string
		code        int
		message     string
	}{
		{"", "", 1, "the trace has no writes"},
		{"", good + "2027-01-04T08:00:00Z,1,0,10\n", 1, "line 2: the time is before"},
		{"", good + "# a comment\n2027-01-04T09:00:00Z,1,0,ten\n", 1, `line 3: "ten" isn't a whole number`},
		{"", good + "noon,1,0,10\n", 1, "line 2: parsing time"},
		{"", good + "2027-01-04T09:00:00Z,1,0\n", 1, "line 2: wrong number of fields"},
		{"", "0001-01-01T00:00:00Z,1,0,10\n" + good, 1, "line 1: "},
		{"-mbps 0", "", 2, "BitsPerSecond"},
		{"-max-gap 1h", good + "2027-01-04T11:00:00Z,1,0,10\n", 1, "line 2: the time jumps"},
		{"-mbps fast", good, 2, `"fast" isn't a speed`},
		{"-mbps 0.0000001", good, 2, "isn't a speed"},
		{"-mbps 0", good, 2, "BitsPerSecond"},
		{"-intervals 5", good, 2, "missing unit"},
		{"-limit -1s", good, 2, "Limit"},
		{"-limit 1500ns", good, 2, "Limit"},
		{"-limit .5ns", good, 2, "-limit"},
		{"-limit 1.h1.0001µs", good, 2, "-limit"},
		{"-limit 5", good, 2, "-limit"},
		{"-step -1", good, 2, "Step"},
		{"-limit 1h -step 0.0000001", good, 2, "-step"},
		{"-grace -1s", good, 2, "Grace"},
		{"-grace 1500ns", good, 2, "Grace"},
		{"-grace .5ns", good, 2, "-grace"},
		{"-grace 2", good, 2, "-grace"},
		{"trace.csv", good, 2, "standard input"},
	} {
		if got := runLines(c.args, c.trace); got.code != c.code || got.out != "" || !strings.Contains(got.errOut, c.message) {
			t.Errorf("%+v: %v", c, got)
		}
	}
}

func TestEachBadOptionGetsALine(t *testing.T) {
	want := result{code: 2, errOut: `linksize: "fast" isn't a speed in megabits per second
-limit: time: missing unit in duration "5"
-grace: time: missing unit in duration "2"
`}
	if got := runLines("-mbps fast -limit 5 -grace 2", traceLine("04T09:00:00Z", 1, 0, 10)); got != want {
		t.Error(got)
	}
}

type fullDisk struct{}

func (fullDisk) Write([]byte) (int, error) { return 0, errors.New("the disk is full") }

func TestOutputThatCannotBeWrittenIsAnError(t *testing.T) {
	var errOut strings.Builder
	code := run(nil, strings.NewReader(traceLine("04T09:00:00Z", 1, 0, 10)), fullDisk{}, &errOut)
	if code != 1 || errOut.String() != "linksize: the disk is full\n" {
		t.Errorf("exit %d, with %q", code, &errOut)
	}
}

func TestATraceThatIsCutInsideItsLastNumberIsReadAsWhole(t *testing.T) {
	got := runLines("", "2027-01-04T09:05:00Z,1,0,60")
	if got.code != 0 || !strings.Contains(got.out, ": 60 B written\n") {
		t.Error(got)
	}
}

func TestABadLineLeavesOnlyTheDaysThatHadEnded(t *testing.T) {
	const good = "2027-01-04T09:00:00Z,1,0,10\n2027-01-05T09:00:00Z,1,0,10\n"
	firstDay, _, _ := strings.Cut(runLines("", good).out, "\n\n")

	got := runLines("", good+"2027-01-06T09:00:00Z,1,0,-1\n")
	if got.code != 1 || !strings.HasPrefix(firstDay, "2027-01-04 09:00:00 to") || got.out != firstDay+"\n\n" {
		t.Error(got)
	}
}

// The exit code and the message point to whichever is at fault, wherever it is.
func TestABadOptionOrLineGetsTheBlame(t *testing.T) {
	const good = "2027-01-04T09:00:00Z,1,0,10\n"
	check := func(args, trace string, want int, line string) {
		got := runLines(args, trace)
		if got.code != want || got.out != "" || regexp.MustCompile(`line \d+`).FindString(got.errOut) != line {
			t.Errorf("%q, with %q: %v", args, trace, got)
		}
	}

	traces := []string{"", good}
	for _, bad := range []string{
		"noon,1,0,10", "1969-12-31T23:59:59Z,1,0,10", "9999-12-31T23:59:59-05:00,1,0,10", "2027-01-04T09:00:00+24:00,1,0,10",
		"2027-01-04T09:00:00Z,sda,0,10", "2027-01-04T09:00:00Z,1,-1,10", "2027-01-04T09:00:00Z,1,0,-1", "2027-01-04T09:00:00Z,1,0",
	} {
		for i, before := range []string{"", good, "# a comment\n\n"} {
			trace := before + bad + "\n" + good
			check("", trace, 1, fmt.Sprint("line ", i+1))
			traces = append(traces, trace)
		}
	}
	for _, args := range []string{"-mbps fast", "-mbps 0", "-intervals 5", "-intervals 0s", "-intervals 1ns", "-bursts -1", "-max-gap -1h",
		"-limit -1s", "-limit 1500ns", "-step -1", "-grace -1s", "-grace 1500ns"} {
		for _, trace := range traces {
			check(args, trace, 2, "")
		}
	}
}

func TestASpeedIsItsNumberOfMegabits(t *testing.T) {
	for text, want := range map[string]int64{
		"10": 10e6, "010": 10e6, "1.544": 1_544_000, "0.000001": 1, "9223372036854.775807": math.MaxInt64, "1e3": 1e9, "0x10": 16e6,
	} {
		if got, err := parseMegabits(text); got != want || err != nil {
			t.Errorf("%s: got %d, %v", text, got, err)
		}
	}
}
