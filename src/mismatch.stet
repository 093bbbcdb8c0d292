// The cases that agree stand for all the others, so their weights should add up to about the number
// of cases. This measures how far they don't, beyond what luck would explain.
//
// A large row is judged alone. A small one often has none of its unlikely cases, or one too many,
// so the small rows are judged together. But one that its own chances can't explain stands apart,
// where another's opposite fault can't cancel it.
import math
import ./by_customer { ByCustomer }
import ./groups { Observation }
import ./rounding { is_over }
import ./sample { Sample }

// Weights are taken to be off if they're this many standard deviations from the number of cases.
const surprising_deviations = 3.0

// A row with this share of the cases is too large for the others to make up for its luck.
const large_share = 0.25

// Some cases, and what their weights add up to. A small row's weights are scaled by its chance of
// evidence, which depends on how the old rules drew, so there's a total for each extreme.
data Tally {
  cases: F64 = 0.0,
  weight_if_independent: F64 = 0.0,  // The lower: each draw was made without regard to the others.
  weight_if_spread: F64 = 0.0,       // The higher: the tries were spread evenly over the rows.
}

// The small rows that are judged as one.
data Together {
  tally: Tally = Tally {},
  variance: F64 = 0.0,
  customers_variances: ByCustomer<F64> = ByCustomer.across_rows(0.0),
}

// Returns how far the weights are from the number of cases, as a fraction of it.
pub fn weight_mismatch(rows: [Sample]) -> F64 {
  var gaps = 0.0, together = Together {}
  for row in rows {
    tally = Tally.of(row)
    if gap_if_judged_alone(row, tally) is some(gap) {
      gaps += gap
    } else {
      together.add(row, tally)
    }
  }

  (gaps + together.tally.gap(together.variance)) / rows.sum(row => row.size())
}

fn is_large(row: Sample) -> Bool { row.share >= large_share }

fn gap_if_judged_alone(row: Sample, tally: Tally) -> F64? {
  if is_large(row) { large_row_gap(row, tally) } else { gap_if_standing_apart(row, tally) }
}

fn large_row_gap(row: Sample, tally: Tally) -> F64 {
  tally.gap(variance_within(row, seen => variance_of(seen.weight())))
}

// The cases that agreed show no variance if a small row missed its unlikely ones. So it's also
// allowed the variance that all of its cases' chances lead one to expect.
fn gap_if_standing_apart(row: Sample, tally: Tally) -> F64? {
  scale = row.chance_of_evidence
  observed = variance_within(row, seen => variance_of(scale * seen.weight()))
  expected = variance_within(row, seen => scale / seen.chance - 1.0)
  gap = tally.gap(max(observed, expected))
  if gap > 0.0 { gap } else { none }
}

// A customer brings the same luck to each of their rows.
fn Together.add(edit self, row: Sample, tally: Tally) {
  variance = math.sum_of(row.observations, seen => {
    own = variance_of(row.chance_of_evidence * seen.weight())
    added_variance(edit @customers_variances, row, seen, own)
  })

  @tally.add(tally)
  @variance += variance
}

// Only the rows that had evidence are here, so a small one is scaled by its chance of that. If the
// tries were spread evenly, that's as high as the sum of its draws' chances.
fn Tally.of(row: Sample) -> Tally {
  (cases, weight) = (row.size(), row.total_weight)
  if is_large(row) {
    return Tally { cases, weight_if_independent: weight, weight_if_spread: weight }
  }

  chances = math.sum_of(row.observations, seen => row.draw_begun_by(seen)?.chance else 0.0)
  Tally {
    cases,
    weight_if_independent: row.chance_of_evidence * weight,
    weight_if_spread: min(1.0, chances) * weight,
  }
}

fn Tally.add(edit self, other: Tally) {
  @cases += other.cases
  @weight_if_independent += other.weight_if_independent
  @weight_if_spread += other.weight_if_spread
}

// Returns how many cases the nearer total is off by, or 0 if this much variance would explain it.
fn Tally.gap(self, variance: F64) -> F64 {
  // Rounding can leave a variance of 0 just below it.
  luck = surprising_deviations * max(0.0, variance).sqrt()
  if is_over(@weight_if_independent, @cases + luck) { return @weight_if_independent - @cases }
  if is_over(@cases, @weight_if_spread + luck) { return @cases - @weight_if_spread }
  0.0
}

// On average, this is the variance of a case's weight, though it's 0 unless the case agreed.
fn variance_of(weight: F64) -> F64 { weight * (weight - 1.0) }

// Returns the variance of a row's total, given each case's own.
fn variance_within(row: Sample, own: fn(Observation) -> F64) -> F64 {
  var so_far = ByCustomer.within_row(0.0)
  math.sum_of(row.observations, seen => added_variance(edit so_far, row, seen, own(seen)))
}

// Returns what one more case adds to the variance of a total. That's its own, unless it shares a
// customer's luck. Then its standard deviation adds to that of their other cases.
fn added_variance(edit so_far: ByCustomer<F64>, row: Sample, seen: Observation, own: F64) -> F64 {
  if not row.shares_luck(seen) or own <= 0.0 { return own }
  edit variance = so_far.entry(row, seen) else panic("only a named customer's cases share luck")

  // The ratio's root is exact for equal cases.
  added = own * (1.0 + 2.0 * (variance / own).sqrt())
  variance += added
  added
}
