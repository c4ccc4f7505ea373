package main

import (
	"encoding/csv"
	"fmt"
	"io"
	"strconv"
	"time"

	"linksizer"
)

// A line is one of a trace's writes.
type line struct {
	number int
	write  linksizer.Write
}

func (l line) blame(err error) error { return fmt.Errorf("line %d: %w", l.number, err) }

// A trace gives its lines in turn, including those that peek has read.
type trace struct {
	reader *csv.Reader
	ahead  []line
	err    error // What peek met after those lines.
}

func newTrace(in io.Reader) *trace {
	reader := csv.NewReader(in)
	reader.FieldsPerRecord, reader.Comment, reader.ReuseRecord = 4, '#', true
	return &trace{reader: reader}
}

func (t *trace) next() (line, error) {
	if len(t.ahead) > 0 {
		l := t.ahead[0]
		t.ahead = t.ahead[1:]
		return l, nil
	}
	t.ahead = nil
	if t.err != nil {
		return line{}, t.err
	}
	return t.read()
}

// peek returns the line that's n after the next one, and leaves them all for next.
func (t *trace) peek(n int) (line, error) {
	for len(t.ahead) <= n {
		if t.err != nil {
			return line{}, t.err
		}
		var l line
		if l, t.err = t.read(); t.err == nil {
			t.ahead = append(t.ahead, l)
		}
	}
	return t.ahead[n], nil
}

func (t *trace) read() (l line, err error) {
	fields, err := t.reader.Read()
	if err != nil {
		return l, err
	}
	l.number, _ = t.reader.FieldPos(0)
	if l.write.Time, err = time.Parse(time.RFC3339, fields[0]); err != nil {
		return l, l.blame(err)
	}
	for i, number := range []*int64{&l.write.Disk, &l.write.Offset, &l.write.Length} {
		if *number, err = strconv.ParseInt(fields[i+1], 10, 64); err != nil {
			return l, l.blame(fmt.Errorf("%q isn't a whole number that fits in 64 bits", fields[i+1]))
		}
	}
	return l, nil
}
