// Linksize reads a trace of disk writes from standard input, and compares links for each day.
//
// Each line is "time,disk,offset,length", with the time in RFC 3339. The study starts at the earliest
// write, and the first line's offset from UTC decides when midnight is. Given a limit on lag, it also
// says what speed to buy.
package main

import (
	"bufio"
	"errors"
	"fmt"
	"io"
	"os"
	"time"

	"linksizer"
)

func main() { os.Exit(run(os.Args[1:], os.Stdin, os.Stdout, os.Stderr)) }

func run(args []string, in io.Reader, out, errOut io.Writer) int {
	given, err := readOptions(args, errOut)
	if err != nil {
		return 2
	}
	config, err := given.config()
	if err != nil {
		fmt.Fprintln(errOut, "linksize:", err)
		return 2
	}
	if err := study(config, in, bufio.NewWriter(out)); err != nil {
		fmt.Fprintln(errOut, "linksize:", err)
		return 1
	}
	return 0
}

func study(config linksizer.Config, in io.Reader, out *bufio.Writer) error {
	trace := newTrace(in)
	first, err := trace.next()
	if err == io.EOF {
		return errors.New("the trace has no writes")
	} else if err != nil {
		return err
	}

	config.Start = trace.findStart(first.write.Time, config.Grace)
	sizer, err := linksizer.New(config)
	if err != nil {
		return first.blame(fmt.Errorf("can't start at this time: %w", err))
	}
	defer sizer.Close()
	approach(sizer, config.Start, first.write.Time)

	report := printer{out, config.Limit, map[candidate]linksizer.Peak{}}
	for line := first; err != io.EOF; line, err = trace.next() {
		if err != nil {
			return err
		}
		days, err := sizer.Push(line.write)
		if refused := (*linksizer.WriteError)(nil); errors.As(err, &refused) {
			return line.blame(refused.Err)
		} else if err != nil {
			return err
		}
		for _, day := range days {
			report.day(day)
		}
		if err := out.Flush(); err != nil {
			return err
		}
	}

	final, err := sizer.Flush()
	if err != nil {
		return err
	}
	report.final(final)
	return out.Flush()
}

// approach moves a study from its start to the first line's time by writes of no bytes, so that this
// line isn't taken for too long a jump. That's within the grace, so no day is reported. Any other
// fault is left for the line itself.
func approach(sizer *linksizer.Sizer, from, to time.Time) {
	if _, err := sizer.Push(linksizer.Write{Time: to}); errors.Is(err, linksizer.ErrGapTooLong) {
		middle := from.Add(to.Sub(from) / 2)
		approach(sizer, from, middle)
		approach(sizer, middle, to)
	}
}
