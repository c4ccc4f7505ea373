package main

import (
	"bufio"
	"fmt"
	"strconv"
	"strings"
	"text/tabwriter"
	"time"

	"linksizer"
)

type candidate struct {
	interval      time.Duration
	bitsPerSecond int64
}

// A printer writes the reports, and remembers each candidate's worst lag for the summary. Its
// writer keeps any error until it's flushed.
type printer struct {
	out   *bufio.Writer
	worst map[candidate]linksizer.Peak
}

func (p *printer) day(day linksizer.Day) {
	fmt.Fprintf(p.out, "%s to %s: %s written\n", stamp(day.Start), stamp(day.End), size(day.WrittenBytes))
	rows := [][]string{{"interval", "Mbit/s", "changed", "sent", "unsent", "worst lag", "bursts responsible"}}
	for _, comparison := range day.Comparisons {
		for _, link := range comparison.Links {
			c := candidate{comparison.Interval, link.BitsPerSecond}
			p.note(c, link.Worst)
			rows = append(rows, c.row(size(comparison.ChangedBytes), size(link.SentBytes), size(link.UnsentBytes),
				span(link.Worst.Lag), bursts(link.Worst)))
		}
	}
	p.table(rows)
	fmt.Fprintln(p.out)
}

func (p *printer) final(final linksizer.Final) {
	if final.LastDay != nil {
		p.day(*final.LastDay)
	}
	fmt.Fprintf(p.out, "Final flush at %s\n", stamp(final.End))
	rows := [][]string{{"interval", "Mbit/s", "unsent", "drains in", "worst lag overall", "bursts responsible"}}
	for _, backlog := range final.Backlogs {
		for _, link := range backlog.Links {
			c := candidate{backlog.Interval, link.BitsPerSecond}
			p.note(c, link.Worst)
			rows = append(rows, c.row(size(link.UnsentBytes), span(link.DrainTime), span(p.worst[c].Lag), bursts(p.worst[c])))
		}
	}
	p.table(rows)
}

func (p *printer) note(c candidate, peak linksizer.Peak) {
	if peak.Lag > p.worst[c].Lag {
		p.worst[c] = peak
	}
}

func (p *printer) table(rows [][]string) {
	table := tabwriter.NewWriter(p.out, 0, 0, 2, ' ', 0)
	for _, row := range rows {
		fmt.Fprintln(table, "  "+strings.Join(row, "\t"))
	}
	table.Flush()
}

func (c candidate) row(cells ...string) []string {
	megabits := strconv.FormatFloat(float64(c.bitsPerSecond)/1e6, 'f', -1, 64)
	return append([]string{c.interval.String(), megabits}, cells...)
}

func bursts(peak linksizer.Peak) string {
	if len(peak.Bursts) == 0 {
		return "-"
	}
	var parts []string
	for _, burst := range peak.Bursts {
		length := span(burst.LastWrite.Sub(burst.FirstWrite))
		parts = append(parts, fmt.Sprintf("%s in %s from %s", size(burst.Bytes), length, burst.FirstWrite.Format("Jan 2 15:04:05")))
	}
	return strings.Join(parts, "; ")
}

func stamp(t time.Time) string { return t.Format(time.DateTime) }

func span(d time.Duration) string {
	switch {
	case d == linksizer.Forever:
		return "centuries"
	case d >= time.Minute:
		d = d.Round(time.Second)
	case d >= time.Second:
		d = d.Round(time.Millisecond)
	}
	return d.String()
}

// size uses powers of 1,000, as link speeds do.
func size(bytes int64) string {
	if bytes < 1000 {
		return fmt.Sprintf("%d B", bytes)
	}
	value, unit := float64(bytes)/1000, 0
	for ; value >= 999.95; unit++ {
		value /= 1000
	}
	return fmt.Sprintf("%.1f %cB", value, "kMGTPE"[unit])
}
