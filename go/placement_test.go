package linksizer

import (
	"encoding/json"
	"fmt"
	"slices"
	"testing"
	"time"
)

type settings struct {
	Name   string
	Speeds [2]int64
}

var london = settings{"london", [2]int64{10e6, 100e6}}

func TestSpeedsMayLieInTheAgentsOwnSettings(t *testing.T) {
	var fromJSON settings
	expect(t, json.Unmarshal([]byte(`{"Name":"london","Speeds":[10000000,100000000]}`), &fromJSON), nil)

	config := copyEvery(10*minute, 10e6, 100e6).withLimit(30 * minute)
	wantDays, wantFinal := study(config, at("30:00"), write(at("23:00"), 9e9))
	for _, site := range []*settings{&london, &fromJSON} {
		config.BitsPerSecond = site.Speeds[:]
		days, final := study(config, at("30:00"), write(at("23:00"), 9e9))
		expect(t, days, wantDays)
		expect(t, final, wantFinal)
	}
}

// inputs has every list that an agent gives the library.
type inputs struct {
	intervals [2]time.Duration
	speeds    [2]int64
	writes    [2]Write
}

// An owner keeps its inputs between pointers, which cgo won't let C be lent.
type owner struct {
	name   string
	inputs inputs
	next   *owner
}

var (
	globalInputs inputs
	globalOwner  = owner{name: "london", next: &owner{}}
)

func newOwner() *owner { return &owner{name: fmt.Sprint("site ", 1), next: &owner{}} }

// Each of these gives a place in which an agent might keep its inputs.
var places = map[string]func() *inputs{
	"a global":          func() *inputs { return &globalInputs },
	"a global's field":  func() *inputs { return &globalOwner.inputs },
	"the heap":          func() *inputs { return new(inputs) },
	"a field":           func() *inputs { return &newOwner().inputs },
	"an item's field":   func() *inputs { return &slices.Repeat([]owner{*newOwner()}, 3)[1].inputs },
	"a very large list": func() *inputs { return &slices.Repeat([]owner{*newOwner()}, 10_000)[9_999].inputs },
}

// The library neither minds where its inputs are, nor changes them, nor looks at them after the call.
func TestReportsDoNotDependOnWhereTheAgentKeepsItsInputs(t *testing.T) {
	given := inputs{
		[2]time.Duration{10 * minute, hour},
		[2]int64{10e6, 100e6},
		[2]Write{write(at("23:00"), 9e9), write(at("25:00"), 5e9)},
	}
	for name, place := range places {
		for from := range 2 {
			t.Run(fmt.Sprint(name, " from ", from), func(t *testing.T) {
				config := Config{Start: start, Limit: 30 * minute}
				config.Intervals, config.BitsPerSecond = slices.Clone(given.intervals[from:]), slices.Clone(given.speeds[from:])
				wantDays, wantFinal := study(config, at("25:00"), slices.Clone(given.writes[from:])...)

				kept := place()
				*kept = given
				config.Intervals, config.BitsPerSecond = kept.intervals[from:], kept.speeds[from:]
				sizer := must(New(config))
				days := must(sizer.Push(kept.writes[from:]...))
				expect(t, *kept, given)
				*kept = inputs{}
				final := must(sizer.Flush())
				expect(t, append(days, *final.LastDay), wantDays)
				expect(t, final, wantFinal)
			})
		}
	}
}
