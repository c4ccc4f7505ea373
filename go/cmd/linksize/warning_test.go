package main

import (
	"fmt"
	"strings"
	"testing"
	"time"
)

var nine = time.Date(2027, 1, 4, 9, 0, 0, 0, time.UTC)

func lineAt(since time.Duration, disk, offset, length int64) string {
	return fmt.Sprintf("%s,%d,%d,%d", nine.Add(since).Format(time.RFC3339Nano), disk, offset, length)
}

// expectEnding checks all that follows the last blank line.
func expectEnding(t *testing.T, args string, lines []string, want ...string) {
	t.Helper()
	if code, text := runLines(args, lines...); code != 0 || !strings.HasSuffix(text, "\n\n"+strings.Join(want, "\n")+"\n") {
		t.Errorf("%s: exit %d, with:\n%s", args, code, text)
	}
}

func TestALinkThatCannotKeepUpGetsAWarning(t *testing.T) {
	var lines []string
	for n := range int64(120) {
		lines = append(lines, lineAt(time.Duration(n)*time.Minute, 1, n*750e6, 750e6))
	}
	expectEnding(t, "-intervals 5m -limit 2h", lines,
		"Warning: the disks changed faster than 53 Mbit/s. If that goes on, keeping up takes 101 Mbit/s.",
		"To stay within 2h0m0s, buy 53 Mbit/s and copy every 5m0s.")
	expectEnding(t, "-intervals 5m -limit 2h -step 10", lines,
		"Warning: the disks changed faster than 60 Mbit/s. If that goes on, keeping up takes 110 Mbit/s.",
		"To stay within 2h0m0s, buy 60 Mbit/s and copy every 5m0s.")
	if code, text := runLines("-intervals 5m", lines...); code != 0 || strings.Contains(text, "Warning") {
		t.Errorf("exit %d, with:\n%s", code, text)
	}
}

func TestAShortStudyCountsAsOneIntervalAndATieGetsNoWarning(t *testing.T) {
	lines := []string{lineAt(0, 1, 0, 1500e6), lineAt(time.Minute, 1, 0, 1500e6)}
	expectEnding(t, "-intervals 10m -limit 30m", lines,
		"Warning: the disks changed faster than 10 Mbit/s. If that goes on, keeping up takes 20 Mbit/s.",
		"To stay within 30m0s, buy 10 Mbit/s and copy every 10m0s.")
	expectEnding(t, "-intervals 10m -limit 20m", lines, "To stay within 20m0s, buy 20 Mbit/s and copy every 10m0s.")
}

func TestTheWarningSaysIfNoSpeedWillKeepUp(t *testing.T) {
	expectEnding(t, "-intervals 1s -limit 11s", []string{lineAt(0, 1, 0, 5e18)},
		"Warning: the disks changed faster than 4000000000000 Mbit/s. If that goes on, no speed will keep up.",
		"To stay within 11s, buy 4000000000000 Mbit/s and copy every 1s.")
}
