// How large times can get, in microseconds. Claims carry these bounds from call to call, which is
// how the arithmetic is proved not to overflow.

part of dwell

// Stet's Moments reach this far on each side of 1970, which is about 18,000 years.
const max_moment_micros = 1 << 59
const first_moment = Moment.epoch() - max_moment_micros * 1us

// Stet's longest Duration, which is about 36,000 years.
const max_duration_micros = 1 << 60

// The time from the first Moment to the last. No stay is longer, and no calendar has more working
// time.
const max_elapsed_micros = 2 * max_moment_micros

// A local time is a Moment plus an offset of about a week at most, so this leaves ample room.
const max_local_micros = 2 * max_moment_micros

// A local time that no clock gets to.
const end_of_time = max_local_micros

// The largest count of working time that's looked up: all of a calendar's, and then the longest
// limit. It also serves as a loose bound on a pace's counts, so that a few of them fit in an Int.
const max_worked_micros = max_elapsed_micros + max_duration_micros
