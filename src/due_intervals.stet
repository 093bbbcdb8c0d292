// The terms in which the claims say which figures have intervals. They're never compiled. That
// depends on each case's share of an estimate, which no report shows, so they ask `Pool` for it.
import ./groups { Group }
import ./options { Options }
import ./pool { Pool }
import ./promises { estimate_of }
import ./report { Finding, Interval, Report }

// Whether an estimate can go by the report's range: always if it was given, and else just if the
// estimate has enough cases, counting 1 over the heaviest one's share.
pub spec fn bears_out_range(uncapped: Pool, options: Options) -> Bool {
  cases = (1.0 / uncapped.heaviest().1).round()
  options.reward_range is not none or 0.5.pow(cases - 1.0) <= 1.0 - options.confidence
}

// An estimate for these rows has both of its intervals if it can go by a range, and else neither.
pub spec fn has_due_intervals(
  finding: Finding,
  groups: [Group],
  range: Interval?,
  options: Options,
) -> Bool {
  estimate = estimate_of(finding) else return true
  is_due = range is not none and bears_out_range(Pool.of(groups, none, range), options)
  (estimate.reward.interval is not none) == is_due
    and (estimate.gain.interval is not none) == is_due
}

pub spec fn gives_due_intervals(report: Report, groups: [Group], options: Options) -> Bool {
  report.rows.size == groups.size
    and (every row, line in report.rows {
      has_due_intervals(line.finding, groups[row..row + 1], report.reward_range, options)
    })
    and has_due_intervals(report.finding, groups, report.reward_range, options)
}
