// The choices that a caller can make, and what's wrong if a replay can't start.
import ./acceptance { is_sound_setup, setup_has }
import ./report { Interval }
import ./rules { RuleTable }

// Rewards are multiplied by weights and squared. Up to this size, that can't overflow an F64.
pub const reward_limit = 1e100

// How the old rules drew their actions: afresh for each case, or once for each customer.
pub type Drawn = per_case | per_customer

pub data Options {
  // The most that one case may weigh. A weight is 1 over the chance of the action that was taken.
  weight_cap: F64? = none,

  // How often an interval should hold the true value.
  confidence: F64 = 0.95,

  // The least and the most that a reward could be. If it isn't given, it's the range in the log.
  reward_range: Interval? = none,

  // An estimate that rests on fewer effective cases than this gets a warning.
  min_effective_cases: Int = 30,

  // How far from 1 a case's probabilities may add up to, since logs round them.
  probability_tolerance: F64 = 0.01,

  // It only matters if cases share a customer. Either way, each case has its own probabilities.
  drawn: Drawn = :per_case,

  // How many cases (not customers) are expected in some period, to project each gain over.
  expected_cases: Int? = none,
}

pub type InvalidSetup =
  | bad_bound(row: Text)
  | bad_weight_cap
  | bad_confidence
  | bad_reward_range
  | bad_tolerance
  | bad_expected_cases

pub InvalidSetup is Shown {
  fn text(self) -> Text {
    match self {
      :bad_bound(row) => "the row \"{row}\" compares a fact with NaN"
      :bad_weight_cap => "weight_cap has to be at least 1, since every weight is"
      :bad_confidence => "confidence has to be more than 0 and less than 1"
      :bad_reward_range => "reward_range has to go from low to high, within {reward_limit} of 0"
      :bad_tolerance => "probability_tolerance has to be at least 0 and less than 1"
      :bad_expected_cases => "expected_cases has to be at least 1"
    }
  }
}

pub fn check_setup(rules: RuleTable, options: Options) fails InvalidSetup {
  claim succeeds == is_sound_setup(rules, options)
  claim if fails problem { setup_has(problem, rules, options) }

  for row in rules.rows {
    if row.when.any(test => test.has_nan_bound()) { fail :bad_bound(row.name) }
  }

  if options.weight_cap is some(cap) and not (cap >= 1.0) { fail :bad_weight_cap }
  if not (0.0 < options.confidence < 1.0) { fail :bad_confidence }
  if options.reward_range is some(range)
      and not (-reward_limit <= range.low < range.high <= reward_limit) {
    fail :bad_reward_range
  }

  if not (0.0 <= options.probability_tolerance < 1.0) { fail :bad_tolerance }
  if options.expected_cases is some(cases) and cases < 1 { fail :bad_expected_cases }
}
