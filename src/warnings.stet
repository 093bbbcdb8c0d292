// Reasons to distrust an estimate.
import math
import ./by_customer { ByCustomer }
import ./due_intervals { has_shrunk }
import ./groups { Group, Observation }
import ./pool { Pool }
import ./promises { rounded_half_up }
import ./report { Warning }
import ./roster { CustomerNumber }
import ./rounding { is_over, whole_customers }
import ./sample { Sample }

// Weights are taken to be off if they're this many standard deviations from the number of cases.
const surprising_deviations = 3.0

// In a large log even a slight mismatch is surprising, but it hardly moves the estimate.
const harmless_mismatch = 0.05

// A row with this share of the cases is too large for the others to make up for its luck.
const large_share = 0.25

// A gain that has shrunk by no more than this keeps its interval.
const harmless_shrinkage = 0.05

// The cases that agree stand for all the others, so their weights should add up to about that many.
data Tally {
  cases: F64 = 0.0,
  least_weight: F64 = 0.0,
  most_weight: F64 = 0.0,
  variance: F64 = 0.0,
}

// An estimate's warnings, and the named customer that one of them is about.
pub data Doubts { warnings: List<Warning>, dominant_customer: CustomerNumber? }

// Returns how many equally weighted customers would give as steady an estimate (Kish's formula).
pub fn effective_cases(pool: Pool) -> F64 {
  var shares = pool.shares()
  1.0
    / pool.rows.sum(row => math.sum_of(row.observations, seen => shares.collect(row, seen).powi(2)))
}

// Returns how far leaving out the rows that were never tried has shrunk the gain, if it matters.
pub fn harmful_shrinkage(groups: [Group], uncapped: Pool) -> F64? {
  claim (result is not none) == has_shrunk(groups, uncapped)

  if not groups.any(group => group.was_never_tried()) { return none }
  shrinkage = uncapped.shrinkage()
  if is_over(shrinkage, harmless_shrinkage) { shrinkage } else { none }
}

// `pool` has the weights that the estimate used. Only uncapped weights are meant to add up.
pub fn doubts_about(
  pool: Pool,
  uncapped: Pool,
  effective: F64,
  shrinkage: F64?,
  min_effective_cases: Int,
) -> Doubts {
  claim result.warnings.any(warning => warning is :few_cases_dominate(_, _))
    == (rounded_half_up(effective) < F64(min_effective_cases))

  var warnings = List<Warning>(), dominant_customer: CustomerNumber? = none

  // It's rounded so that 30 equal weights count as 30 cases, and not as 29.999999.
  if whole_customers(effective) < F64(min_effective_cases) {
    lead = pool.heaviest()
    warnings.push(:few_cases_dominate(pool.position_of(lead), lead.part))
    dominant_customer = lead.customer
  } else {
    lead = pool.largest_reward()
    if is_over(lead.part, 0.5) {
      warnings.push(:one_reward_dominates(pool.position_of(lead), lead.part))
      dominant_customer = lead.customer
    }
  }

  mismatch = weight_mismatch(uncapped.rows)
  if is_over(mismatch, harmless_mismatch) { warnings.push(:weights_dont_add_up(mismatch)) }
  if shrinkage is some(lost) { warnings.push(:gain_understated(lost)) }
  Doubts { warnings, dominant_customer }
}

// Returns how far the weights are from the number of cases, as a fraction of it. A small row often
// has none of its unlikely cases, or one too many, so small rows are judged together. But one that
// its own chances can't explain is kept apart, where another's opposite fault can't cancel it.
fn weight_mismatch(rows: [Sample]) -> F64 {
  var gaps = 0.0, together = Tally {}, luck_together = ByCustomer.across_rows(0.0)
  for row in rows {
    if row.share >= large_share {
      gaps += Tally.of(row, 1.0, 1.0).gap()
      continue
    }

    // Only the rows that had evidence are here, so each is scaled by its chance of that. It's as
    // high as the sum of its draws' chances if the old rules spread their tries evenly over rows.
    scale = row.chance_of_evidence
    chances = math.sum_of(row.observations, seen => row.draw_begun_by(seen)?.chance else 0.0)
    tally = Tally.of(row, scale, min(1.0, chances))
    possible = variance_within(row, seen => scale / seen.chance - 1.0)
    gap = Tally { ..tally, variance: max(tally.variance, possible) }.gap()
    if gap > 0.0 {
      gaps += gap
      continue
    }

    // A customer brings the same luck to each of their rows.
    variance = math.sum_of(row.observations, seen => {
      added_variance(edit luck_together, row, seen, variance_of(scale * seen.weight()))
    })

    together.add(Tally { ..tally, variance })
  }

  (gaps + together.gap()) / rows.sum(row => row.size())
}

// On average, this is the variance of a case's weight, though it's 0 unless the case agreed.
fn variance_of(weight: F64) -> F64 { weight * (weight - 1.0) }

// Returns the variance of a row's total, given each case's own.
fn variance_within(row: Sample, own: fn(Observation) -> F64) -> F64 {
  var so_far = ByCustomer.within_row(0.0)
  math.sum_of(row.observations, seen => added_variance(edit so_far, row, seen, own(seen)))
}

// Returns what one more case adds to the variance of a total. That's its own, unless it shares a
// customer's luck. Then its standard deviation adds to that of their other cases.
fn added_variance(edit so_far: ByCustomer<F64>, row: Sample, seen: Observation, own: F64) -> F64 {
  if not row.shares_luck(seen) or own <= 0.0 { return own }
  edit variance = so_far.entry(row, seen) else panic("only a named customer's cases share luck")

  // The ratio's root is exact for equal cases.
  added = own * (1.0 + 2.0 * (variance / own).sqrt())
  variance += added
  added
}

fn Tally.of(row: Sample, least_scale: F64, most_scale: F64) -> Tally {
  Tally {
    cases: row.size(),
    least_weight: least_scale * row.total_weight,
    most_weight: most_scale * row.total_weight,
    variance: variance_within(row, seen => variance_of(least_scale * seen.weight())),
  }
}

fn Tally.add(edit self, other: Tally) {
  @cases += other.cases
  @least_weight += other.least_weight
  @most_weight += other.most_weight
  @variance += other.variance
}

// Returns how many cases the weights are off by, or 0 if luck would explain it.
fn Tally.gap(self) -> F64 {
  // Rounding can leave a variance of 0 just below it.
  luck = surprising_deviations * max(0.0, @variance).sqrt()
  if is_over(@least_weight, @cases + luck) { return @least_weight - @cases }
  if is_over(@cases, @most_weight + luck) { return @cases - @most_weight }
  0.0
}
