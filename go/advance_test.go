package linksizer

import (
	"testing"
	"time"
)

func TestAnAdvanceThatComesTooLateIsAccepted(t *testing.T) {
	sizer := must(New(graceful(after(0))))
	expectIdleAdvance(t, sizer, after(-second))
	must(sizer.Push(Write{after(10 * second), 1, 0, megabyte}))
	expectIdleAdvance(t, sizer, after(7*second))
	expectRefusal(t, sizer, 0, ErrOutOfOrder, Write{after(7*second + second/2), 2, 0, megabyte})
	must(sizer.Push(Write{after(8 * second), 3, 0, megabyte}))
	expectIdleAdvance(t, sizer, after(9*second))
	expectIdleAdvance(t, sizer, after(8*second+second/2))
	expectRefusal(t, sizer, 0, ErrOutOfOrder, Write{after(8*second + second/2), 4, 0, megabyte})
	_, err := sizer.Advance(time.Date(1969, 12, 31, 0, 0, 0, 0, time.UTC))
	expect(t, err, ErrBadTime)
	final := must(sizer.Flush())
	expect(t, []any{final.End, final.LastDay.WrittenBytes}, []any{after(10 * second), int64(2 * megabyte)})
}

func TestALateAdvanceChangesNothingWithNoGrace(t *testing.T) {
	config := limited(8)
	config.Start = clock(23, 0)
	sizer := must(New(config))
	expect(t, len(must(sizer.Push(write(clock(24, 1), megabyte)))), 1)
	expectIdleAdvance(t, sizer, clock(23, 59))
	expectRefusal(t, sizer, 0, ErrOutOfOrder, write(clock(24, 0).Add(30*second), megabyte))
	final := must(sizer.Flush())
	expect(t, final.End, clock(24, 1))
	_, want := study(config, clock(24, 1), write(clock(24, 1), megabyte))
	expect(t, final, want)
}
