// Every allowance for rounding, so that it can't decide whether a case is refused or supported, or
// which side of a limit a figure is on.

// A probability that's nearer to 0 than this is only left over by rounding, and counts as 0.
const least_chance = 1e-12

// Lets 0.33 + 0.33 + 0.33 count as 0.01 from 1, though in an F64 it's a little further.
const probability_sum_margin = 1e-9

// How far rounding is taken to have moved a figure, as a fraction of it. A sum's error grows with
// its length, to about 1e-10 over twenty million cases. This is about 1e-9, but isn't a round
// number, since a log with round chances could be past a limit by exactly such a number.
const tie_slack = 1.0 / F64(1 << 30)

pub fn as_chance(probability: F64) -> F64 {
  if probability.abs() < least_chance { 0.0 } else { probability }
}

// Whether the sum of a case's probabilities is further from 1 than the tolerance.
pub fn misses_one(sum: F64, tolerance: F64) -> Bool {
  (sum - 1.0).abs() > tolerance + probability_sum_margin
}

// A limit under 1 is on a fraction, whose error is that of the whole.
pub fn is_over(figure: F64, limit: F64) -> Bool { figure > limit + tie_slack * max(1.0, limit) }

// Rounds to a whole number of customers. A half rounds up, even if it fell a little short.
pub fn whole_customers(count: F64) -> F64 { (count * (1.0 + tie_slack)).round() }
