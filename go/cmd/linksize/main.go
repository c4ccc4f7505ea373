// Linksize reads a trace of disk writes from standard input, and compares links for each day.
//
// Each line is "time,disk,offset,length", with the time in RFC 3339. The study starts at the first
// write, and that time's offset from UTC decides when midnight is. Given a limit on lag, it also says
// what speed to buy.
package main

import (
	"bufio"
	"encoding/csv"
	"errors"
	"flag"
	"fmt"
	"io"
	"math/big"
	"os"
	"regexp"
	"strconv"
	"strings"
	"time"

	"linksizer"
)

func main() { os.Exit(run(os.Args[1:], os.Stdin, os.Stdout, os.Stderr)) }

func run(args []string, in io.Reader, out, errOut io.Writer) int {
	var config linksizer.Config
	flags := flag.NewFlagSet("linksize", flag.ContinueOnError)
	flags.SetOutput(errOut)
	intervals := flags.String("intervals", "5m,1h", "the copying intervals to compare")
	speeds := flags.String("mbps", "10,100,1000", "the link speeds to compare, in megabits per second")
	flags.IntVar(&config.MaxBursts, "bursts", 0, "the most bursts to name for one lag (default 3)")
	flags.DurationVar(&config.MaxGap, "max-gap", 0, "the MaxGap between two writes (default 366 days)")
	limit := flags.String("limit", "0", "the most lag that's allowed, such as 1h, or 0 for no limit")
	step := flags.String("step", "1", "the step in which speeds are sold, in megabits per second")
	if flags.Parse(args) != nil {
		return 2
	}

	var intervalsErr, speedsErr, limitErr, stepErr, argsErr error
	config.Intervals, intervalsErr = parseList(*intervals, time.ParseDuration)
	config.BitsPerSecond, speedsErr = parseList(*speeds, parseMegabits)
	if config.Limit, limitErr = parseExactDuration(*limit); limitErr != nil {
		limitErr = fmt.Errorf("-limit: %w", limitErr)
	}
	if config.Step, stepErr = parseMegabits(*step); stepErr != nil {
		stepErr = fmt.Errorf("-step: %w", stepErr)
	}
	if flags.NArg() > 0 {
		argsErr = errors.New("the trace is read from standard input, as in: linksize < trace.csv")
	}
	err := errors.Join(intervalsErr, speedsErr, limitErr, stepErr, argsErr)
	if err == nil {
		err = checkOptions(config)
	}
	if err != nil {
		fmt.Fprintln(errOut, "linksize:", err)
		return 2
	}

	if err := study(config, in, bufio.NewWriter(out)); err != nil {
		fmt.Fprintln(errOut, "linksize:", err)
		return 1
	}
	return 0
}

// checkOptions tries all of a config but its start, which will come from the trace.
func checkOptions(config linksizer.Config) error {
	config.Start = time.Unix(0, 0).UTC()
	sizer, err := linksizer.New(config)
	if err == nil {
		sizer.Close()
	}
	return err
}

func study(config linksizer.Config, in io.Reader, out *bufio.Writer) error {
	trace := csv.NewReader(in)
	trace.FieldsPerRecord, trace.Comment, trace.ReuseRecord = 4, '#', true
	write, err := readWrite(trace)
	if err == io.EOF {
		return errors.New("the trace has no writes")
	} else if err != nil {
		return err
	}

	config.Start = write.Time
	sizer, err := linksizer.New(config)
	if err != nil {
		return onLine(trace, fmt.Errorf("can't start at this time: %w", err))
	}
	defer sizer.Close()

	report := printer{out, config.Limit, map[candidate]linksizer.Peak{}}
	for ; err != io.EOF; write, err = readWrite(trace) {
		if err != nil {
			return err
		}
		days, err := sizer.Push(write)
		if refused := (*linksizer.WriteError)(nil); errors.As(err, &refused) {
			return onLine(trace, refused.Err)
		} else if err != nil {
			return err
		}
		for _, day := range days {
			report.day(day)
		}
		if err := out.Flush(); err != nil {
			return err
		}
	}

	final, err := sizer.Flush()
	if err != nil {
		return err
	}
	report.final(final)
	return out.Flush()
}

func readWrite(trace *csv.Reader) (write linksizer.Write, err error) {
	fields, err := trace.Read()
	if err != nil {
		return write, err
	}
	if write.Time, err = time.Parse(time.RFC3339, fields[0]); err != nil {
		return write, onLine(trace, err)
	}
	for i, number := range []*int64{&write.Disk, &write.Offset, &write.Length} {
		if *number, err = strconv.ParseInt(fields[i+1], 10, 64); err != nil {
			return write, onLine(trace, fmt.Errorf("%q isn't a whole number that fits in 64 bits", fields[i+1]))
		}
	}
	return write, nil
}

func onLine(trace *csv.Reader, err error) error {
	line, _ := trace.FieldPos(0)
	return fmt.Errorf("line %d: %w", line, err)
}

func parseList[T any](text string, parse func(string) (T, error)) ([]T, error) {
	var items []T
	for _, word := range strings.Split(text, ",") {
		item, err := parse(word)
		if err != nil {
			return nil, err
		}
		items = append(items, item)
	}
	return items, nil
}

// parseExactDuration refuses what time.ParseDuration would round, so that 0.5ns isn't taken for 0.
func parseExactDuration(text string) (time.Duration, error) {
	if _, err := time.ParseDuration(text); err != nil {
		return 0, err
	}
	exact := new(big.Rat)
	for _, term := range regexp.MustCompile(`([\d.]+)([^\d.]+)`).FindAllStringSubmatch(text, -1) {
		number, _ := new(big.Rat).SetString(term[1])
		unit, _ := time.ParseDuration("1" + term[2])
		exact.Add(exact, number.Mul(number, big.NewRat(int64(unit), 1)))
	}
	if strings.HasPrefix(text, "-") {
		exact.Neg(exact)
	}
	if !exact.IsInt() || !exact.Num().IsInt64() {
		return 0, fmt.Errorf("%q isn't a whole number of microseconds", text)
	}
	return time.Duration(exact.Num().Int64()), nil
}

// parseMegabits returns bits, exactly.
func parseMegabits(text string) (int64, error) {
	bits, ok := new(big.Rat).SetString(text)
	if ok {
		bits.Mul(bits, big.NewRat(1e6, 1))
	}
	if !ok || !bits.IsInt() || !bits.Num().IsInt64() {
		return 0, fmt.Errorf("%q isn't a speed in megabits per second", text)
	}
	return bits.Num().Int64(), nil
}
