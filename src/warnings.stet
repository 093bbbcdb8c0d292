// Reasons to distrust an estimate.
import math
import ./pool { Pool }
import ./report { Warning }
import ./sample { Sample }

// A row's weights are taken to be off if they're this many standard deviations from its size.
const surprising_deviations = 3.0

// In a large log even a slight mismatch is surprising, but it hardly moves the estimate.
const harmless_mismatch = 0.05

// Returns how many equally weighted cases would give as steady an estimate (Kish's formula).
pub fn effective_cases(pool: Pool) -> F64 {
  1.0
    / pool.rows.sum(row => math.sum_of(row.observations, seen => pool.share_of(row, seen).powi(2)))
}

// `pool` has the weights that the estimate used. Only uncapped weights are meant to add up.
pub fn warnings_for(pool: Pool, uncapped: Pool, min_effective_cases: Int) -> List<Warning> {
  var warnings = List<Warning>()

  // It's rounded so that 30 equal weights count as 30 cases, and not as 29.999999.
  if effective_cases(pool).round() < F64(min_effective_cases) {
    (heaviest_case, share) = heaviest(pool)
    warnings.push(:few_cases_dominate(heaviest_case, share))
  }

  mismatch = uncapped.rows.sum(row => row.share * weight_mismatch(row))
  if mismatch > harmless_mismatch { warnings.push(:weights_dont_add_up(mismatch)) }
  warnings
}

// Returns the position of the case that has the largest part of the estimate, and that part.
fn heaviest(pool: Pool) -> (Size, F64) {
  var position: Size = 0, largest = 0.0
  for row in pool.rows {
    for seen in row.observations {
      share = pool.share_of(row, seen)
      if share > largest {
        position = seen.position
        largest = share
      }
    }
  }

  (position, largest)
}

// The cases that agree stand for all of a row's, so their weights should add up to about its size.
// Returns the difference as a fraction of that size, or 0 if luck would explain it.
fn weight_mismatch(row: Sample) -> F64 {
  size = row.size()
  difference = (row.total_weight - size).abs()
  variance = math.sum_of(row.observations, seen => seen.weight() * (seen.weight() - 1.0))
  if difference > surprising_deviations * variance.sqrt() { difference / size } else { 0.0 }
}
