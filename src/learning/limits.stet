// The two limits on learning that follow from `drift_limit`, in parts per billion. The claims write
// their numbers out, so that a slip here can't change them too.

import ../units { Ppm }

// Returns the most that one poll may change the trim, so that it takes forty to go from 0 to the
// limit. After a long coast, a lie of seconds looks like drift, and one false majority mustn't
// spoil the next coast too.
internal fn largest_change_ppb(drift_limit: Ppm) -> Int { drift_limit * 1000 / 40 }

// Returns the fastest rate that's taken for drift. The oscillator and the trim may each be off by
// the limit, and a correction may be twice the error that was seen. Anything faster means that the
// time jumped, because the clock was set wrong or a majority lied.
internal fn fastest_drift_ppb(drift_limit: Ppm) -> Int { 4 * drift_limit * 1000 }
