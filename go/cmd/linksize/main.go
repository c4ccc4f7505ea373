// Linksize reads a trace of disk writes from standard input, and compares links for each day.
//
// Each line is "time,disk,offset,length", with the time in RFC 3339. The study starts at the earliest
// write, and the first line's offset from UTC decides when midnight is. Given a limit on lag, it also
// says what speed to buy.
package main

import (
	"bufio"
	"errors"
	"flag"
	"fmt"
	"io"
	"math/big"
	"os"
	"regexp"
	"strings"
	"time"

	"linksizer"
)

func main() { os.Exit(run(os.Args[1:], os.Stdin, os.Stdout, os.Stderr)) }

func run(args []string, in io.Reader, out, errOut io.Writer) int {
	var config linksizer.Config
	flags := flag.NewFlagSet("linksize", flag.ContinueOnError)
	flags.SetOutput(errOut)
	intervals := flags.String("intervals", "5m,1h", "the copying intervals to compare")
	speeds := flags.String("mbps", "10,100,1000", "the link speeds to compare, in megabits per second")
	flags.IntVar(&config.MaxBursts, "bursts", 0, "the most bursts to name for one lag (default 3)")
	flags.DurationVar(&config.MaxGap, "max-gap", 0, "the MaxGap between two writes (default 366 days)")
	limit := flags.String("limit", "0", "the most lag that's allowed, such as 1h, or 0 for no limit")
	step := flags.String("step", "1", "the step in which speeds are sold, in megabits per second")
	grace := flags.String("grace", "0", "how much earlier than the latest write so far a write may be, such as 2s")
	if flags.Parse(args) != nil {
		return 2
	}

	var intervalsErr, speedsErr, limitErr, stepErr, graceErr, argsErr error
	config.Intervals, intervalsErr = parseList(*intervals, time.ParseDuration)
	config.BitsPerSecond, speedsErr = parseList(*speeds, parseMegabits)
	if config.Limit, limitErr = parseExactDuration(*limit); limitErr != nil {
		limitErr = fmt.Errorf("-limit: %w", limitErr)
	}
	if config.Step, stepErr = parseMegabits(*step); stepErr != nil {
		stepErr = fmt.Errorf("-step: %w", stepErr)
	}
	if config.Grace, graceErr = parseExactDuration(*grace); graceErr != nil {
		graceErr = fmt.Errorf("-grace: %w", graceErr)
	}
	if flags.NArg() > 0 {
		argsErr = errors.New("the trace is read from standard input, as in: linksize < trace.csv")
	}
	err := errors.Join(intervalsErr, speedsErr, limitErr, stepErr, graceErr, argsErr)
	if err == nil {
		err = checkOptions(config)
	}
	if err != nil {
		fmt.Fprintln(errOut, "linksize:", err)
		return 2
	}

	if err := study(config, in, bufio.NewWriter(out)); err != nil {
		fmt.Fprintln(errOut, "linksize:", err)
		return 1
	}
	return 0
}

// checkOptions tries all of a config but its start, which will come from the trace.
func checkOptions(config linksizer.Config) error {
	config.Start = time.Unix(0, 0).UTC()
	sizer, err := linksizer.New(config)
	if err == nil {
		sizer.Close()
	}
	return err
}

func study(config linksizer.Config, in io.Reader, out *bufio.Writer) error {
	trace := newTrace(in)
	first, err := trace.next()
	if err == io.EOF {
		return errors.New("the trace has no writes")
	} else if err != nil {
		return err
	}

	config.Start = trace.findStart(first.write.Time, config.Grace)
	sizer, err := linksizer.New(config)
	if err != nil {
		return first.blame(fmt.Errorf("can't start at this time: %w", err))
	}
	defer sizer.Close()
	approach(sizer, config.Start, first.write.Time)

	report := printer{out, config.Limit, map[candidate]linksizer.Peak{}}
	for line := first; err != io.EOF; line, err = trace.next() {
		if err != nil {
			return err
		}
		days, err := sizer.Push(line.write)
		if refused := (*linksizer.WriteError)(nil); errors.As(err, &refused) {
			return line.blame(refused.Err)
		} else if err != nil {
			return err
		}
		for _, day := range days {
			report.day(day)
		}
		if err := out.Flush(); err != nil {
			return err
		}
	}

	final, err := sizer.Flush()
	if err != nil {
		return err
	}
	report.final(final)
	return out.Flush()
}

// approach moves a study from its start to the first line's time by writes of no bytes, so that this
// line isn't taken for too long a jump. That's within the grace, so no day is reported. Any other
// fault is left for the line itself.
func approach(sizer *linksizer.Sizer, from, to time.Time) {
	if _, err := sizer.Push(linksizer.Write{Time: to}); errors.Is(err, linksizer.ErrGapTooLong) {
		middle := from.Add(to.Sub(from) / 2)
		approach(sizer, from, middle)
		approach(sizer, middle, to)
	}
}

func parseList[T any](text string, parse func(string) (T, error)) ([]T, error) {
	var items []T
	for _, word := range strings.Split(text, ",") {
		item, err := parse(word)
		if err != nil {
			return nil, err
		}
		items = append(items, item)
	}
	return items, nil
}

// parseExactDuration refuses what time.ParseDuration would round, so that 0.5ns isn't taken for 0.
func parseExactDuration(text string) (time.Duration, error) {
	if _, err := time.ParseDuration(text); err != nil {
		return 0, err
	}
	exact := new(big.Rat)
	for _, term := range regexp.MustCompile(`([\d.]+)([^\d.]+)`).FindAllStringSubmatch(text, -1) {
		number, _ := new(big.Rat).SetString(term[1])
		unit, _ := time.ParseDuration("1" + term[2])
		exact.Add(exact, number.Mul(number, big.NewRat(int64(unit), 1)))
	}
	if strings.HasPrefix(text, "-") {
		exact.Neg(exact)
	}
	if !exact.IsInt() || !exact.Num().IsInt64() {
		return 0, fmt.Errorf("%q isn't a whole number of microseconds", text)
	}
	return time.Duration(exact.Num().Int64()), nil
}

// parseMegabits returns bits, exactly.
func parseMegabits(text string) (int64, error) {
	bits, ok := new(big.Rat).SetString(text)
	if ok {
		bits.Mul(bits, big.NewRat(1e6, 1))
	}
	if !ok || !bits.IsInt() || !bits.Num().IsInt64() {
		return 0, fmt.Errorf("%q isn't a speed in megabits per second", text)
	}
	return bits.Num().Int64(), nil
}
