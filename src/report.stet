// What a replay finds. A position counts from 0, among all the cases that were offered.
import ./options { Drawn }
import ./printing { report_text }
import ./promises { hides_no_gap }

// Each case that was accepted is counted in `cases`, and in just one of the other three.
pub data Counts {
  cases: Size,
  agreed: Size,       // The log took the action that the table proposes.
  disagreed: Size,    // It could have taken that action, but took another.
  unsupported: Size,  // That action had no chance.
}

pub data Interval { low: F64, high: F64 }

// There's no interval if the estimate's cases don't show how far its rewards vary, and
// `Options.reward_range` doesn't say. Nor is there one for a gain that's understated.
pub data Figure { value: F64, interval: Interval? }

// A warning about a customer gives the position of their earliest agreeing case in the estimate.
pub type Warning =
  // There are too few effective cases. The heaviest customer has this share of the weight.
  | few_cases_dominate(heaviest_case: Size, share: F64)
  // The weights miss the number of cases by this fraction of it. Either some kind of case was
  // hardly ever given the proposed action, or the logged probabilities are wrong.
  | weights_dont_add_up(mismatch: F64)
  // Leaving out the rows whose action was never taken has shrunk the overall gain toward 0, by
  // about this fraction of it. Judge the same plan with fewer rows.
  | gain_understated(shrinkage: F64)
  // One customer has this part of the weighted rewards, ignoring their signs, and it's over half.
  // An estimate in which a few cases dominate doesn't get this too.
  | one_reward_dominates(position: Size, part: F64)

// A cap steadies an estimate, but biases it toward the cases that the old rules favored.
pub data Capping {
  cap: F64,
  cases: List<Size>,    // The position of each case whose weight was cut to the cap, row by row.
  removed_weight: F64,  // What was cut, as a fraction of all the weight.
  uncapped_reward: F64,
}

// What an estimate comes to over a period with `Options.expected_cases`. Each case that it covers
// stands for an equal part of those, as one of all that were offered, refused ones too.
pub data Projection {
  cases: F64,    // How many of the expected cases the estimate speaks for. It isn't rounded.
  gain: Figure,  // The total on those. Its interval is for the average such period, and not one.
}

// Rewards are means for one case.
pub data Estimate {
  cases: Size,           // How many cases this speaks for.
  reward: Figure,        // What the table would have earned on them.
  logged_reward: F64,    // What the old rules earned on those same cases.
  gain: Figure,          // The first less the second.
  effective_cases: F64,  // How many equally weighted customers would be as good as these.
  warnings: List<Warning>,
  capping: Capping?,  // This is none if no weight was cut.

  // The name of the customer whose position a warning gives, if they have one.
  dominant_customer: Text? = none,

  projection: Projection? = none,  // This is none unless `Options.expected_cases` is set.
}

pub type Gap =
  | no_cases     // No case got here.
  | unsupported  // The proposed action had no chance in any case.
  | never_tried  // It had a chance in some, but was never taken.

// A partial estimate leaves out the unsupported cases, and those of any row that has no evidence.
// The overall one is partial too if any case was refused. Those that are left out may differ from
// the rest, so it says nothing about them.
pub type Finding = complete(Estimate) | partial(Estimate) | no_evidence(Gap)

pub data RowReport {
  name: Text,
  action: Text,
  counts: Counts,
  customers: Size = 0,  // How many its cases are from, with the unsupported ones.
  finding: Finding,
  unsupported_cases: List<Size>,  // Their positions in the log.
}

pub data Report {
  counts: Counts,
  customers: Size = 0,  // Each counts once, however many rows they're in.
  finding: Finding,
  rows: List<RowReport>,      // The table's rows in order, and then the default, named "(default)".
  refused_cases: List<Size>,  // The positions of those that `Replay.add` refused, in order.
  weight_cap: F64?,
  confidence: F64,
  reward_range: Interval?,  // The intervals assume that every reward is in this range.

  // How actions are taken to have been drawn. It's none if no accepted case names a customer.
  drawn: Drawn? = none,

  expected_cases: Int? = none,  // How many the gains are projected over, if that was asked for.
}

pub Report is Shown {
  fn text(self) -> Text { report_text(self) }
}

internal fn Interval.including(self, value: F64) -> Interval {
  Interval { low: min(@low, value), high: max(@high, value) }
}

pub fn Report.rows_without_evidence(self) -> List<RowReport> {
  claim identical(result, @rows.filter(row => row.finding is :no_evidence(_)))

  // In any report that a replay gives, they're the rows in which no case agreed.
  claim if hides_no_gap(self) {
    identical(result, @rows.filter(row => row.counts.agreed == 0))
  }

  @rows.filter(row => row.finding is :no_evidence(_))
}
