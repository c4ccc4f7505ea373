// Times are plain counts of microseconds. A Moment from C would be tested by a panic, where a
// number that's out of range can be refused with a reason.

pub const second = 1_000_000
pub const hour = 3600 * second
pub const day = 24 * hour

// The start of the year 10000.
pub const max_time = 2_932_897 * day

// Microseconds since 1970 began in UTC.
pub type Time = Int where 0 <= it < max_time

// The same, for the end of an interval or the arrival of a batch, which may be after `max_time`.
pub type AnyTime = Int where it >= 0

// The length of a copying interval, in microseconds.
pub type Interval = Int where 1 <= it <= max_time

// The most lag that's allowed, in microseconds, or 0 for no limit.
pub type LagLimit = Int where 0 <= it <= max_time

// How late a write may be, in microseconds.
pub type Grace = Int where it >= 0

// Bits per second.
pub type Speed = Int where it >= 1

// A speed, as a number of the steps in which speeds are sold.
pub type Steps = Int where it >= 0

pub type ByteCount = Int where it >= 0

// The most bursts to name for one lag.
pub type BurstLimit = Int where it >= 1
