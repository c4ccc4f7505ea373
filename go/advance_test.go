package linksizer

import (
	"testing"
	"time"
)

func TestAnAdvanceThatComesTooLateIsAccepted(t *testing.T) {
	sizer := must(New(copyEvery(10*minute, 8e6).withStart(at("09:05")).withGrace(2 * second)))
	expectIdleAdvance(t, sizer, at("09:04:59"))
	must(sizer.Push(Write{at("09:05:10"), 1, 0, megabyte}))
	expectIdleAdvance(t, sizer, at("09:05:07"))
	expectRefusal(t, sizer, 0, ErrOutOfOrder, Write{at("09:05:07.5"), 2, 0, megabyte})
	must(sizer.Push(Write{at("09:05:08"), 3, 0, megabyte}))
	expectIdleAdvance(t, sizer, at("09:05:09"))
	expectIdleAdvance(t, sizer, at("09:05:08.5"))
	expectRefusal(t, sizer, 0, ErrOutOfOrder, Write{at("09:05:08.5"), 4, 0, megabyte})
	_, err := sizer.Advance(time.Date(1969, 12, 31, 0, 0, 0, 0, time.UTC))
	expect(t, err, ErrBadTime)
	final := must(sizer.Flush())
	expect(t, []any{final.End, final.LastDay.WrittenBytes}, []any{at("09:05:10"), int64(2 * megabyte)})
}

func TestALateAdvanceChangesNothingWithNoGrace(t *testing.T) {
	config := copyEvery(10*minute, 8e6).withLimit(30 * minute).withStart(at("23:00"))
	sizer := must(New(config))
	expect(t, len(must(sizer.Push(write(at("24:01"), megabyte)))), 1)
	expectIdleAdvance(t, sizer, at("23:59"))
	expectRefusal(t, sizer, 0, ErrOutOfOrder, write(at("24:00:30"), megabyte))
	final := must(sizer.Flush())
	expect(t, final.End, at("24:01"))
	_, want := study(config, at("24:01"), write(at("24:01"), megabyte))
	expect(t, final, want)
}

func TestALongPauseIsCrossedByAdvancingInSteps(t *testing.T) {
	config := copyEvery(10*minute, 8e6).withStart(at("09:00"))
	config.MaxGap = 2 * hour
	sizer := must(New(config))
	must(sizer.Push(write(at("09:00"), 60*megabyte)))
	resumed := write(at("12:00"), 60*megabyte)
	expectRefusal(t, sizer, 0, ErrGapTooLong, resumed)
	_, err := sizer.Advance(at("12:00"))
	expect(t, err, ErrGapTooLong)

	must(sizer.Advance(at("11:00")))
	must(sizer.Push(resumed))
	final := must(sizer.Flush())
	link := final.Backlogs[0].Links[0]
	expect(t, final.End, at("12:00"))
	expect(t, final.LastDay.WrittenBytes, 120*megabyte)
	expect(t, link.UnsentBytes, 60*megabyte)
	expect(t, link.DrainTime, 11*minute)
}
