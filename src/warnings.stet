// Reasons to distrust an estimate.
import ./due_intervals { has_shrunk }
import ./groups { Group }
import ./mismatch { weight_mismatch }
import ./pool { Pool }
import ./promises { rounded_half_up }
import ./report { Warning }
import ./roster { CustomerNumber }
import ./rounding { is_over, whole_customers }

// One reward dominates if a customer has more than this part of the weighted rewards.
const harmless_reward_part = 0.5

// In a large log even a slight mismatch is surprising, but it hardly moves the estimate.
const harmless_mismatch = 0.05

// A gain that has shrunk by no more than this keeps its interval.
const harmless_shrinkage = 0.05

// An estimate's warnings, and the named customer that one of them is about.
pub data Doubts { warnings: List<Warning>, dominant_customer: CustomerNumber? }

// Returns how far leaving out the rows that were never tried has shrunk the gain, if it matters.
pub fn harmful_shrinkage(groups: [Group], uncapped: Pool) -> F64? {
  claim (result is not none) == has_shrunk(groups, uncapped)

  if not groups.any(group => group.was_never_tried()) { return none }
  shrinkage = uncapped.shrinkage()
  if is_over(shrinkage, harmless_shrinkage) { shrinkage } else { none }
}

// `pool` has the weights that the estimate used. Only uncapped weights are meant to add up.
pub fn doubts_about(
  pool: Pool,
  uncapped: Pool,
  effective: F64,
  shrinkage: F64?,
  min_effective_cases: Int,
) -> Doubts {
  claim result.warnings.any(warning => warning is :few_cases_dominate(_, _))
    == (rounded_half_up(effective) < F64(min_effective_cases))

  var warnings = List<Warning>(), dominant_customer: CustomerNumber? = none

  // It's rounded so that 30 equal weights count as 30 cases, and not as 29.999999.
  if whole_customers(effective) < F64(min_effective_cases) {
    lead = pool.heaviest()
    warnings.push(:few_cases_dominate(pool.position_of(lead), lead.part))
    dominant_customer = lead.customer
  } else {
    lead = pool.largest_reward()
    if is_over(lead.part, harmless_reward_part) {
      warnings.push(:one_reward_dominates(pool.position_of(lead), lead.part))
      dominant_customer = lead.customer
    }
  }

  mismatch = weight_mismatch(uncapped.rows)
  if is_over(mismatch, harmless_mismatch) { warnings.push(:weights_dont_add_up(mismatch)) }
  if shrinkage is some(lost) { warnings.push(:gain_understated(lost)) }
  Doubts { warnings, dominant_customer }
}
