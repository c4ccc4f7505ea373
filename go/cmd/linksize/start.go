package main

// A study starts at its trace's earliest write. With a grace, that may be on a later line than the
// first. So the command looks ahead for it, and then moves the study on to the first line's time,
// which would otherwise count as a jump from the start.

import (
	"cmp"
	"errors"
	"fmt"
	"io"
	"time"

	"linksizer"
)

// This is what the library takes a MaxGap of zero to mean.
const defaultMaxGap = 366 * 24 * time.Hour

// startStudy returns a study that's ready for the trace's first line. It takes no line from the trace.
func startStudy(config linksizer.Config, trace *trace) (*linksizer.Sizer, error) {
	first, err := trace.peek(0)
	if err == io.EOF {
		return nil, errors.New("the trace has no writes")
	} else if err != nil {
		return nil, err
	}

	config.Start = earliestTime(trace, first, config.Grace).In(time.FixedZone(first.write.Time.Zone()))
	sizer, err := linksizer.New(config)
	if err != nil {
		return nil, first.blame(fmt.Errorf("can't start at this time: %w", err))
	}
	if err := stepToward(first, sizer, config); err != nil {
		sizer.Close()
		return nil, err
	}
	return sizer, nil
}

// earliestTime looks ahead only while the grace would allow an earlier write. It passes over a line
// that's too late or out of range, and stops at one that can't be read. Those are blamed in their turn.
func earliestTime(trace *trace, first line, grace time.Duration) time.Time {
	earliest := first.write.Time.Truncate(time.Microsecond)
	cutoff := earliest.Add(-grace) // A write before this would be out of order.
	for n := 1; cutoff.Before(earliest); n++ {
		next, err := trace.peek(n)
		if err != nil {
			break
		}
		when := next.write.Time.Truncate(time.Microsecond)
		if when.Before(earliest) && !when.Before(cutoff) && isInRange(when) {
			earliest = when
		}
		if later := when.Add(-grace); later.After(cutoff) {
			cutoff = later
		}
	}
	return earliest
}

// stepToward moves a new study to within MaxGap of the first line, by writes of no bytes. Advances
// would rule out the earlier writes that are still to come. It stays within the grace, so no day ends.
func stepToward(first line, sizer *linksizer.Sizer, config linksizer.Config) error {
	if !isInRange(first.write.Time) {
		return nil // No steps would get that line accepted.
	}
	step := cmp.Or(config.MaxGap, defaultMaxGap).Truncate(time.Microsecond)
	for now := config.Start.Add(step); now.Before(first.write.Time); now = now.Add(step) {
		if _, err := sizer.Push(linksizer.Write{Time: now}); err != nil {
			return err
		}
	}
	return nil
}

// isInRange says whether a time is in the years that the library takes.
func isInRange(t time.Time) bool {
	year := t.UTC().Year()
	return 1970 <= year && year <= 9999
}
