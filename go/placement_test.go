package linksizer

import (
	"encoding/json"
	"testing"
)

type settings struct {
	Name   string
	Speeds [2]int64
}

var london = settings{"london", [2]int64{10e6, 100e6}}

func TestSpeedsMayLieInTheAgentsOwnSettings(t *testing.T) {
	var fromJSON settings
	expect(t, json.Unmarshal([]byte(`{"Name":"london","Speeds":[10000000,100000000]}`), &fromJSON), nil)

	config := limited(10, 100)
	wantDays, wantFinal := study(config, clock(30, 0), write(clock(23, 0), 9e9))
	for _, site := range []*settings{&london, &fromJSON} {
		config.BitsPerSecond = site.Speeds[:]
		days, final := study(config, clock(30, 0), write(clock(23, 0), 9e9))
		expect(t, days, wantDays)
		expect(t, final, wantFinal)
	}
}
