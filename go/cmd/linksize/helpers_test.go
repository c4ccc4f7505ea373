package main

// These are the helpers that more than one file of tests uses.

import (
	"fmt"
	"regexp"
	"strings"
)

// A result is what one run of the command gave.
type result struct {
	code        int
	out, errOut string
}

// runLines runs the command on a trace of these lines, and adds no newline after the last.
func runLines(args string, lines ...string) result {
	var out, errOut strings.Builder
	code := run(strings.Fields(args), strings.NewReader(strings.Join(lines, "\n")), &out, &errOut)
	return result{code: code, out: out.String(), errOut: errOut.String()}
}

// text is all that was printed, with single spaces. Any error comes last.
func (r result) text() string { return regexp.MustCompile(` +`).ReplaceAllString(r.out+r.errOut, " ") }

func (r result) String() string {
	return fmt.Sprintf("exit %d, with the error %q and this output:\n%s", r.code, r.errOut, r.out)
}

// traceLine gives one write. Its time is in January 2027 if it begins with its day, as
// "04T09:00:00Z" does.
func traceLine(when string, disk, offset, length int64) string {
	if when[2] == 'T' {
		when = "2027-01-" + when
	}
	return fmt.Sprintf("%s,%d,%d,%d", when, disk, offset, length)
}
