package main

import (
	"encoding/csv"
	"fmt"
	"io"
	"strconv"
	"time"

	"linksizer"
)

// A line is one of a trace's writes.
type line struct {
	number int
	write  linksizer.Write
}

func (l line) blame(err error) error { return fmt.Errorf("line %d: %w", l.number, err) }

// A trace gives its lines in turn, including those that findStart has looked at.
type trace struct {
	reader *csv.Reader
	ahead  []line
	err    error // What findStart met after those lines.
}

func newTrace(in io.Reader) *trace {
	reader := csv.NewReader(in)
	reader.FieldsPerRecord, reader.Comment, reader.ReuseRecord = 4, '#', true
	return &trace{reader: reader}
}

func (t *trace) next() (line, error) {
	if len(t.ahead) > 0 {
		l := t.ahead[0]
		t.ahead = t.ahead[1:]
		return l, nil
	}
	t.ahead = nil
	if t.err != nil {
		return line{}, t.err
	}
	return t.read()
}

// findStart returns the time of the earliest write, at the first one's offset from UTC. It reads
// ahead only while the grace would allow an earlier one.
func (t *trace) findStart(first time.Time, grace time.Duration) time.Time {
	earliest := first.Truncate(time.Microsecond)
	for cutoff := earliest.Add(-grace); cutoff.Before(earliest); {
		var l line
		if l, t.err = t.read(); t.err != nil {
			break
		}
		t.ahead = append(t.ahead, l)

		// A time before the cutoff or before 1970 is no start. Its line is refused in its turn.
		when := l.write.Time.Truncate(time.Microsecond)
		if when.Before(earliest) && !when.Before(cutoff) && when.Unix() >= 0 {
			earliest = when
		}
		if later := when.Add(-grace); later.After(cutoff) {
			cutoff = later
		}
	}
	return earliest.In(time.FixedZone(first.Zone()))
}

func (t *trace) read() (l line, err error) {
	fields, err := t.reader.Read()
	if err != nil {
		return l, err
	}
	l.number, _ = t.reader.FieldPos(0)
	if l.write.Time, err = time.Parse(time.RFC3339, fields[0]); err != nil {
		return l, l.blame(err)
	}
	for i, number := range []*int64{&l.write.Disk, &l.write.Offset, &l.write.Length} {
		if *number, err = strconv.ParseInt(fields[i+1], 10, 64); err != nil {
			return l, l.blame(fmt.Errorf("%q isn't a whole number that fits in 64 bits", fields[i+1]))
		}
	}
	return l, nil
}
