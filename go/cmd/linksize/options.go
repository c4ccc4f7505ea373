package main

import (
	"errors"
	"flag"
	"fmt"
	"io"
	"math/big"
	"regexp"
	"strings"
	"time"

	"linksizer"
)

// These are the options as they were given, before they're checked.
type options struct {
	intervals, speeds  string
	maxBursts          int
	maxGap             time.Duration
	limit, step, grace string
	otherArgs          []string
}

// readOptions prints any error itself, with the usage.
func readOptions(args []string, errOut io.Writer) (options, error) {
	var o options
	flags := flag.NewFlagSet("linksize", flag.ContinueOnError)
	flags.SetOutput(errOut)
	flags.StringVar(&o.intervals, "intervals", "5m,1h", "the copying intervals to compare")
	flags.StringVar(&o.speeds, "mbps", "10,100,1000", "the link speeds to compare, in megabits per second")
	flags.IntVar(&o.maxBursts, "bursts", 0, "the most bursts to name for one lag (default 3)")
	flags.DurationVar(&o.maxGap, "max-gap", 0, "the MaxGap between two writes (default 366 days)")
	flags.StringVar(&o.limit, "limit", "0", "the most lag that's allowed, such as 1h, or 0 for no limit")
	flags.StringVar(&o.step, "step", "1", "the step in which speeds are sold, in megabits per second")
	flags.StringVar(&o.grace, "grace", "0", "how much earlier than the latest write so far a write may be, such as 2s")
	err := flags.Parse(args)
	o.otherArgs = flags.Args()
	return o, err
}

// config returns all of a valid config but its start, which will come from the trace. Its error has
// a line for each option that can't be read.
func (o options) config() (linksizer.Config, error) {
	config := linksizer.Config{MaxBursts: o.maxBursts, MaxGap: o.maxGap}
	var faults []error
	var err error
	if config.Intervals, err = parseList(o.intervals, time.ParseDuration); err != nil {
		faults = append(faults, err)
	}
	if config.BitsPerSecond, err = parseList(o.speeds, parseMegabits); err != nil {
		faults = append(faults, err)
	}
	if config.Limit, err = parseExactDuration(o.limit); err != nil {
		faults = append(faults, fmt.Errorf("-limit: %w", err))
	}
	if config.Step, err = parseMegabits(o.step); err != nil {
		faults = append(faults, fmt.Errorf("-step: %w", err))
	}
	if config.Grace, err = parseExactDuration(o.grace); err != nil {
		faults = append(faults, fmt.Errorf("-grace: %w", err))
	}
	if len(o.otherArgs) > 0 {
		faults = append(faults, errors.New("the trace is read from standard input, as in: linksize < trace.csv"))
	}
	if len(faults) > 0 {
		return config, errors.Join(faults...)
	}
	return config, checkRanges(config)
}

// checkRanges asks the library whether it would take a config, given a valid start.
func checkRanges(config linksizer.Config) error {
	config.Start = time.Unix(0, 0).UTC()
	sizer, err := linksizer.New(config)
	if err == nil {
		sizer.Close()
	}
	return err
}

func parseList[T any](text string, parse func(string) (T, error)) ([]T, error) {
	var items []T
	for _, word := range strings.Split(text, ",") {
		item, err := parse(word)
		if err != nil {
			return nil, err
		}
		items = append(items, item)
	}
	return items, nil
}

// parseExactDuration refuses what time.ParseDuration would round, so that 0.5ns isn't taken for 0.
func parseExactDuration(text string) (time.Duration, error) {
	if _, err := time.ParseDuration(text); err != nil {
		return 0, err
	}
	exact := new(big.Rat)
	for _, term := range regexp.MustCompile(`([\d.]+)([^\d.]+)`).FindAllStringSubmatch(text, -1) {
		number, _ := new(big.Rat).SetString(term[1])
		unit, _ := time.ParseDuration("1" + term[2])
		exact.Add(exact, number.Mul(number, big.NewRat(int64(unit), 1)))
	}
	if strings.HasPrefix(text, "-") {
		exact.Neg(exact)
	}
	if !exact.IsInt() || !exact.Num().IsInt64() {
		return 0, fmt.Errorf("%q isn't a whole number of microseconds", text)
	}
	return time.Duration(exact.Num().Int64()), nil
}

// parseMegabits returns bits, exactly.
func parseMegabits(text string) (int64, error) {
	bits, ok := new(big.Rat).SetString(text)
	if ok {
		bits.Mul(bits, big.NewRat(1e6, 1))
	}
	if !ok || !bits.IsInt() || !bits.Num().IsInt64() {
		return 0, fmt.Errorf("%q isn't a speed in megabits per second", text)
	}
	return bits.Num().Int64(), nil
}
