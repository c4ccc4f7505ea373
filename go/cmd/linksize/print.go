package main

import (
	"bufio"
	"fmt"
	"slices"
	"strconv"
	"strings"
	"text/tabwriter"
	"time"

	"linksizer"
)

type candidate struct {
	interval      time.Duration
	bitsPerSecond int64
}

// A printer writes the reports, and remembers each candidate's worst lag for the summary. Its
// writer keeps any error until it's flushed.
type printer struct {
	out   *bufio.Writer
	limit time.Duration
	worst map[candidate]linksizer.Peak
}

func (p *printer) day(day linksizer.Day) {
	fmt.Fprintf(p.out, "%s to %s: %s written\n", stamp(day.Start), stamp(day.End), size(day.WrittenBytes))
	rows := [][]string{{"interval", "Mbit/s", "changed", "sent", "unsent", "worst lag", "bursts responsible"}}
	for _, comparison := range day.Comparisons {
		for _, link := range comparison.Links {
			c := candidate{comparison.Interval, link.BitsPerSecond}
			p.note(c, link.Worst)
			rows = append(rows, p.row(c, size(comparison.ChangedBytes), size(link.SentBytes), size(link.UnsentBytes),
				span(link.Worst.Lag), bursts(link.Worst.Bursts)))
		}
	}
	p.table(rows)
	if p.limit > 0 {
		p.dayAgainstLimit(day)
	}
	fmt.Fprintln(p.out)
}

func (p *printer) dayAgainstLimit(day linksizer.Day) {
	breaches := [][]string{{"interval", "Mbit/s", "time over", "breaches begun"}}
	needs := [][]string{{"interval", "needed so far"}}
	for _, comparison := range day.Comparisons {
		for _, link := range comparison.Links {
			c := candidate{comparison.Interval, link.BitsPerSecond}
			breaches = append(breaches, p.row(c, span(link.TimeOver), fmt.Sprint(link.BreachesBegun)))
		}
		needs = append(needs, []string{comparison.Interval.String(), need(comparison.Needed)})
	}
	fmt.Fprintf(p.out, "Against the limit of %v\n", p.limit)
	p.table(breaches)
	p.table(needs)
}

func (p *printer) final(final linksizer.Final) {
	for _, day := range final.Days {
		p.day(day)
	}
	if final.LastDay != nil {
		p.day(*final.LastDay)
	}
	fmt.Fprintf(p.out, "Final flush at %s\n", stamp(final.End))
	rows := [][]string{{"interval", "Mbit/s", "unsent", "drains in", "worst lag overall", "bursts responsible"}}
	for _, backlog := range final.Backlogs {
		for _, link := range backlog.Links {
			c := candidate{backlog.Interval, link.BitsPerSecond}
			p.note(c, link.Worst)
			rows = append(rows, p.row(c, size(link.UnsentBytes), span(link.DrainTime), span(p.worst[c].Lag), bursts(p.worst[c].Bursts)))
		}
	}
	p.table(rows)
	if p.limit > 0 {
		p.finalAgainstLimit(final)
	}
}

func (p *printer) finalAgainstLimit(final linksizer.Final) {
	breaches := [][]string{{"interval", "Mbit/s", "time over", "in the drain", "breaches", "longest"}}
	needs := [][]string{{"interval", "needed", "forced by"}}
	for _, backlog := range final.Backlogs {
		for _, link := range backlog.Links {
			c, b := candidate{backlog.Interval, link.BitsPerSecond}, link.Breaches
			breaches = append(breaches, p.row(c, span(b.TimeOver), span(b.DrainTimeOver), fmt.Sprint(b.Count), longest(b)))
		}
		needs = append(needs, []string{backlog.Interval.String(), need(backlog.Needed), bursts(backlog.ForcedBy)})
	}
	fmt.Fprintf(p.out, "Against the limit of %v, over the whole study\n", p.limit)
	p.table(breaches)
	p.table(needs)

	fmt.Fprintln(p.out)
	if best := final.Recommendation; best != nil {
		at := slices.IndexFunc(final.Backlogs, func(b linksizer.Backlog) bool { return b.Interval == best.Interval })
		p.warnIfTooSlow(best.BitsPerSecond, final.Backlogs[at].KeepUp)
		fmt.Fprintf(p.out, "To stay within %v, buy %s Mbit/s and copy every %v.\n", p.limit, exactMegabits(best.BitsPerSecond), best.Interval)
	} else {
		fmt.Fprintf(p.out, "No speed will stay within %v with any of these intervals.\n", p.limit)
	}
}

func (p *printer) warnIfTooSlow(bitsPerSecond int64, keepUp linksizer.Need) {
	const warning = "Warning: the disks changed faster than %s Mbit/s. If that goes on, %s.\n"
	if keepUp.Impossible {
		fmt.Fprintf(p.out, warning, exactMegabits(bitsPerSecond), "no speed will keep up")
	} else if bitsPerSecond < keepUp.BitsPerSecond {
		fmt.Fprintf(p.out, warning, exactMegabits(bitsPerSecond), "keeping up takes "+need(keepUp))
	}
}

func (p *printer) note(c candidate, peak linksizer.Peak) {
	if peak.Lag > p.worst[c].Lag {
		p.worst[c] = peak
	}
}

func (p *printer) table(rows [][]string) {
	table := tabwriter.NewWriter(p.out, 0, 0, 2, ' ', 0)
	for _, row := range rows {
		fmt.Fprintln(table, "  "+strings.Join(row, "\t"))
	}
	table.Flush()
}

func (p *printer) row(c candidate, cells ...string) []string {
	megabits := strconv.FormatFloat(float64(c.bitsPerSecond)/1e6, 'f', -1, 64)
	if p.limit > 0 { // A float may round a speed of over 15 digits, and here one bit can decide a breach.
		megabits = exactMegabits(c.bitsPerSecond)
	}
	return append([]string{c.interval.String(), megabits}, cells...)
}

func exactMegabits(bits int64) string {
	text := fmt.Sprintf("%d.%06d", bits/1e6, bits%1e6)
	return strings.TrimSuffix(strings.TrimRight(text, "0"), ".")
}

func need(n linksizer.Need) string {
	if n.Impossible {
		return "no speed will do"
	}
	return exactMegabits(n.BitsPerSecond) + " Mbit/s"
}

func longest(b linksizer.Breaches) string {
	if b.Count == 0 {
		return "-"
	}
	return fmt.Sprintf("%s from %s", span(b.Longest), shortStamp(b.LongestStart))
}

func bursts(named []linksizer.Burst) string {
	if len(named) == 0 {
		return "-"
	}
	var parts []string
	for _, burst := range named {
		length := span(burst.LastWrite.Sub(burst.FirstWrite))
		parts = append(parts, fmt.Sprintf("%s in %s from %s", size(burst.Bytes), length, shortStamp(burst.FirstWrite)))
	}
	return strings.Join(parts, "; ")
}

func stamp(t time.Time) string { return t.Format(time.DateTime) }

func shortStamp(t time.Time) string { return t.Format("Jan 2 15:04:05") }

func span(d time.Duration) string {
	switch {
	case d == linksizer.Forever:
		return "centuries"
	case d >= time.Minute:
		d = d.Round(time.Second)
	case d >= time.Second:
		d = d.Round(time.Millisecond)
	}
	return d.String()
}

// size uses powers of 1,000, as link speeds do.
func size(bytes int64) string {
	if bytes < 1000 {
		return fmt.Sprintf("%d B", bytes)
	}
	value, unit := float64(bytes)/1000, 0
	for ; value >= 999.95; unit++ {
		value /= 1000
	}
	return fmt.Sprintf("%.1f %cB", value, "kMGTPE"[unit])
}
