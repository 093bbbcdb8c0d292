// Estimates how a proposed rule table would have performed, from logged decisions and their
// probabilities. Start with `evaluate`, or with `Replay` for a log that's read a case at a time.

pub module

import ./src/acceptance { is_sound_setup, is_usable, setup_has }
import ./src/cases
import ./src/due_intervals { has_every_due_interval }
import ./src/options
import ./src/promises
import ./src/replay
import ./src/report
import ./src/rules

pub type RuleTable = rules.RuleTable
pub type Row = rules.Row
pub type Condition = rules.Condition
pub type Facts = rules.Facts
pub type Value = rules.Value

pub type Case = cases.Case
pub type InvalidCase = cases.InvalidCase
pub type CaseFault = cases.CaseFault

pub type Options = options.Options
pub type Drawn = options.Drawn
pub type InvalidSetup = options.InvalidSetup
pub type Replay = replay.Replay

pub type Report = report.Report
pub type RowReport = report.RowReport
pub type Counts = report.Counts
pub type Finding = report.Finding
pub type Gap = report.Gap
pub type Estimate = report.Estimate
pub type Figure = report.Figure
pub type Interval = report.Interval
pub type Warning = report.Warning
pub type Capping = report.Capping
pub type Projection = report.Projection

// Judges a table by a whole log. It fails at the first case that can't be used.
pub fn evaluate(proposal: RuleTable, log: [Case], chosen: Options = Options {}) -> Report
    fails InvalidSetup | InvalidCase {
  claim succeeds
    == (is_sound_setup(proposal, chosen)
      and every case in log { is_usable(case, proposal, chosen) })
  claim if fails InvalidSetup(problem) { setup_has(problem, proposal, chosen) }
  claim if fails InvalidCase(refusal) {
    log.find_where(case => not is_usable(case, proposal, chosen)) == refusal.position
  }

  claim if succeeds { promises.names_every_row(result, proposal) }
  claim if succeeds { promises.counts_every_case(result, proposal, chosen, log) }
  claim if succeeds { promises.counts_customers(result, proposal, chosen, log) }
  claim if succeeds { promises.hides_no_gap(result) }
  claim if succeeds { promises.states_range(result, proposal, chosen, log) }
  claim if succeeds {
    promises.warns_where_thin(result, chosen.min_effective_cases)
  }

  claim if succeeds { has_every_due_interval(result, proposal, chosen, log) }
  claim if succeeds { promises.discloses_cap(result, proposal, chosen, log) }
  claim if succeeds {
    promises.projects_every_gain(result, chosen.expected_cases, log)
  }

  var run = Replay.new(proposal, chosen)
  for position, case in log {
    invariant identical(run.log, log[..position])

    run.add(case)
  }

  run.report()
}
