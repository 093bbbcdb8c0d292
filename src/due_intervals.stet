// The terms in which the claims say which figures have intervals. They're never compiled. A
// report needn't show an estimate's heaviest share or its shrinkage, so they ask `Pool` for those.
import ./bookkeeping { copies_row, tells_customers_apart }
import ./cases { Case }
import ./groups { Group }
import ./options { Options }
import ./pool { Pool }
import ./promises { estimate_of, rounded_half_up, tie_width }
import ./report { Finding, Interval, Report }
import ./rules { RuleTable }

// Whether an estimate can go by the report's range: always if it was given, and else just if the
// estimate has enough customers, counting 1 over the heaviest one's share.
pub spec fn bears_out_range(uncapped: Pool, options: Options) -> Bool {
  customers = rounded_half_up(1.0 / uncapped.heaviest().part)
  options.reward_range is not none or 0.5.pow(customers - 1.0) <= 1.0 - options.confidence
}

// Whether a row's action had a chance but was never taken, and the shrinkage is over a twentieth.
pub spec fn has_shrunk(groups: [Group], uncapped: Pool) -> Bool {
  (any group in groups {
    group.observations.size > 0 and every seen in group.observations { not seen.agrees }
  }) and uncapped.shrinkage() > 0.05 + tie_width()
}

// An estimate for these rows has intervals just if it can go by a range. But a gain that has shrunk
// has none, and a warning says by how much.
pub spec fn has_due_intervals(
  finding: Finding,
  groups: [Group],
  range: Interval?,
  options: Options,
) -> Bool {
  estimate = estimate_of(finding) else return true
  uncapped = Pool.of(groups, none, options.drawn, range)
  is_due = range is not none and bears_out_range(uncapped, options)
  is_shrunk = has_shrunk(groups, uncapped)
  (estimate.reward.interval is not none) == is_due
    and (estimate.gain.interval is not none) == (is_due and not is_shrunk)
    and estimate.warnings.any(warning => warning is :gain_understated(_)) == is_shrunk
    and every warning in estimate.warnings {
      if warning is :gain_understated(told) { told == uncapped.shrinkage() }
    }
}

pub spec fn gives_due_intervals(report: Report, groups: [Group], options: Options) -> Bool {
  report.rows.size == groups.size
    and (every row, line in report.rows {
      has_due_intervals(line.finding, groups[row..row + 1], report.reward_range, options)
    })
    and has_due_intervals(report.finding, groups, report.reward_range, options)
}

// Each figure has an interval just if it's due one, going by the log's supported cases and their
// customers, row by row.
pub spec fn has_every_due_interval(
  report: Report,
  rules: RuleTable,
  options: Options,
  log: [Case],
) -> Bool {
  opaque
  any groups: List<Group> {
    any names: Set<Text> {
      copies_log(groups, names, rules, options, log)
        and gives_due_intervals(report, groups, options)
    }
  }
}

pub spec fn copies_log(
  groups: [Group],
  names: Set<Text>,
  rules: RuleTable,
  options: Options,
  log: [Case],
) -> Bool {
  every row, group in groups {
    copies_row(group.observations, rules, options, row, log)
      and tells_customers_apart(group, names, log)
  }
}
