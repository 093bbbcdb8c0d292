// The choices that a caller can make, and what's wrong if a replay can't start.
import ./rules { RuleTable }

pub data Options {
  // How far from 1 a case's probabilities may add up to, since logs round them.
  probability_tolerance: F64 = 0.01,
}

pub type InvalidSetup = bad_bound(row: Text) | bad_tolerance

pub InvalidSetup is Shown {
  fn text(self) -> Text {
    match self {
      :bad_bound(row) => "the row \"{row}\" compares a fact with NaN"
      :bad_tolerance => "probability_tolerance has to be at least 0 and less than 1"
    }
  }
}

pub fn check_setup(rules: RuleTable, options: Options) fails InvalidSetup {
  for row in rules.rows {
    if row.when.any(test => test.has_nan_bound()) { fail :bad_bound(row.name) }
  }

  if not (0.0 <= options.probability_tolerance < 1.0) { fail :bad_tolerance }
}
