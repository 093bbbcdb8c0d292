// Compares figures with their limits, so that rounding can't decide one that's exactly on a limit.

// How far rounding is taken to have moved a figure, as a fraction of it. A sum's error grows with
// its length, to about 1e-10 over twenty million cases. This is about 1e-9, but isn't a round
// number, since a log with round chances could be past a limit by exactly such a number.
const slack = 1.0 / F64(1 << 30)

// A limit under 1 is on a fraction, whose error is that of the whole.
pub fn is_over(figure: F64, limit: F64) -> Bool { figure > limit + slack * max(1.0, limit) }

// Rounds to a whole number of customers. A half rounds up, even if it fell a little short.
pub fn whole_customers(count: F64) -> F64 { (count * (1.0 + slack)).round() }
