package linksizer

// #include "lib/linksizer.h"
import "C"

import (
	"errors"
	"fmt"
)

// These refuse a call, and leave the Sizer as it was. Test for them with errors.Is.
var (
	ErrConfig       = errors.New("invalid config")
	ErrBadTime      = errors.New("the time isn't in the years 1970 to 9999")
	ErrOutOfOrder   = errors.New("the time is before the start, or before one that was already given")
	ErrGapTooLong   = errors.New("the time jumps ahead by more than MaxGap")
	ErrBadRange     = errors.New("the offset or length is negative, or their sum overflows an int64")
	ErrTooManyBytes = errors.New("the study's total bytes would overflow an int64")
)

// After these, the Sizer can't be used.
var (
	ErrClosed  = errors.New("the sizer is closed")
	ErrStopped = errors.New("the library stopped, and the study is lost")
)

// A WriteError says which of a Push's writes was the first to be refused, and why.
type WriteError struct {
	Index int
	Err   error
}

func (e *WriteError) Error() string { return fmt.Sprintf("write %d: %v", e.Index, e.Err) }
func (e *WriteError) Unwrap() error { return e.Err }

var reasons = map[C.linksizer_Reason]error{
	C.linksizer_Reason_bad_time:       ErrBadTime,
	C.linksizer_Reason_out_of_order:   ErrOutOfOrder,
	C.linksizer_Reason_gap_too_long:   ErrGapTooLong,
	C.linksizer_Reason_bad_range:      ErrBadRange,
	C.linksizer_Reason_too_many_bytes: ErrTooManyBytes,
}

var configErrors = map[C.linksizer_BadConfig]error{
	C.linksizer_BadConfig_start:      badConfig("Start must be in the years 1970 to 9999"),
	C.linksizer_BadConfig_utc_offset: badConfig("Start's offset from UTC must be less than a day"),
	C.linksizer_BadConfig_intervals:  badConfig("Intervals needs one or more, each a positive number of whole microseconds"),
	C.linksizer_BadConfig_speeds:     badConfig("BitsPerSecond needs one or more, each positive"),
	C.linksizer_BadConfig_max_bursts: badConfig("MaxBursts can't be negative"),
	C.linksizer_BadConfig_max_gap:    badConfig("MaxGap must be zero, or at least a microsecond"),
	C.linksizer_BadConfig_limit:      badConfig("Limit must be zero, or a positive number of whole microseconds"),
	C.linksizer_BadConfig_step:       badConfig("Step can't be negative"),
	C.linksizer_BadConfig_grace:      badConfig("Grace must be zero, or a positive number of whole microseconds"),
}

func badConfig(rule string) error { return fmt.Errorf("%w: %s", ErrConfig, rule) }
