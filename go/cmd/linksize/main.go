// Linksize reads a trace of disk writes from standard input, and compares links for each day.
//
// Each line is "time,disk,offset,length", with the time in RFC 3339. The study starts at the earliest
// write, and the first line's offset from UTC decides when midnight is. Given a limit on lag, it also
// says what speed to buy.
package main

import (
	"bufio"
	"errors"
	"fmt"
	"io"
	"os"

	"linksizer"
)

func main() { os.Exit(run(os.Args[1:], os.Stdin, os.Stdout, os.Stderr)) }

func run(args []string, in io.Reader, out, errOut io.Writer) int {
	given, err := readOptions(args, errOut)
	if err != nil {
		return 2
	}
	config, err := given.config()
	if err != nil {
		fmt.Fprintln(errOut, "linksize:", err)
		return 2
	}
	if err := study(config, in, bufio.NewWriter(out)); err != nil {
		fmt.Fprintln(errOut, "linksize:", err)
		return 1
	}
	return 0
}

func study(config linksizer.Config, in io.Reader, out *bufio.Writer) error {
	trace := newTrace(in)
	sizer, err := startStudy(config, trace)
	if err != nil {
		return err
	}
	defer sizer.Close()

	report := printer{out: out, limit: config.Limit, worst: map[candidate]linksizer.Peak{}}
	for {
		line, err := trace.next()
		if err == io.EOF {
			break
		} else if err != nil {
			return err
		}
		days, err := sizer.Push(line.write)
		if refused := (*linksizer.WriteError)(nil); errors.As(err, &refused) {
			return line.blame(refused.Err)
		} else if err != nil {
			return err
		}
		for _, day := range days {
			report.day(day)
		}
		if err := out.Flush(); err != nil {
			return err
		}
	}

	final, err := sizer.Flush()
	if err != nil {
		return err
	}
	report.final(final)
	return out.Flush()
}
