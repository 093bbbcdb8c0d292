// The terms that the claims are stated in. They speak only of the table, the log and the report,
// and are never compiled. The log is every case that was offered, whether or not it was refused.
import ./acceptance { had_a_chance, is_usable }
import ./cases { Case }
import ./options { Options }
import ./report { Capping, Counts, Estimate, Figure, Finding, Interval, Report, RowReport }
import ./rules { Condition, Facts, RuleTable }

// What each condition means.
pub spec fn meets(facts: Facts, test: Condition) -> Bool {
  match test {
    :equals(fact, wanted) => facts.get(fact) is some(:text(text)) and text == wanted
    :one_of(fact, wanted) => facts.get(fact) is some(:text(text)) and wanted.has(text)
    :at_least(fact, bound) => facts.get(fact) is some(:number(number)) and bound <= number
    :above(fact, bound) => facts.get(fact) is some(:number(number)) and bound < number
    :at_most(fact, bound) => facts.get(fact) is some(:number(number)) and number <= bound
    :below(fact, bound) => facts.get(fact) is some(:number(number)) and number < bound
    :is_blank(fact) => facts.get(fact) is some(:blank)
  }
}

pub spec fn proposed_action(rules: RuleTable, row: Int) -> Text {
  if rules.rows.get(row) is some(found) { found.action } else { rules.default_action }
}

// A refused case belongs to no row. For any other, the claims of `row_for` say exactly which, in
// terms of `meets`.
pub spec fn belongs(case: Case, rules: RuleTable, options: Options, row: Int) -> Bool {
  is_usable(case, rules, options) and rules.row_for(case.facts) == row
}

pub spec fn is_supported(case: Case, rules: RuleTable, options: Options, row: Int) -> Bool {
  belongs(case, rules, options, row) and had_a_chance(case, proposed_action(rules, row))
}

pub spec fn is_unsupported(case: Case, rules: RuleTable, options: Options, row: Int) -> Bool {
  belongs(case, rules, options, row) and not is_supported(case, rules, options, row)
}

pub spec fn is_agreed(case: Case, rules: RuleTable, options: Options, row: Int) -> Bool {
  is_supported(case, rules, options, row) and case.action == proposed_action(rules, row)
}

// The positions of the cases that pass a test, in order.
pub spec fn positions_of(log: [Case], is_wanted: fn(Case) -> Bool) -> [Int] {
  claim every at in result { 0 <= at < log.size and is_wanted(log[at]) }
  claim every at, case in log {
    if is_wanted(case) { result.has(at) }
  }

  claim every i in 1..result.size { result[i - 1] < result[i] }

  last = log.last() else return []
  earlier = positions_of(log[..log.size - 1], is_wanted)
  if is_wanted(last) { earlier + [log.size - 1] } else { earlier }
}

// Whether `positions` has each of a row's unsupported cases, and no other.
pub spec fn lists_unsupported(
  positions: [Int],
  rules: RuleTable,
  options: Options,
  row: Int,
  log: [Case],
) -> Bool {
  positions.size == log.count(case => is_unsupported(case, rules, options, row))
    and (every at in positions {
      at < log.size and is_unsupported(log[at], rules, options, row)
    })
    and every at, case in log {
      if is_unsupported(case, rules, options, row) { positions.has(at) }
    }
}

pub spec fn adds_up(counts: Counts) -> Bool {
  counts.cases == counts.agreed + counts.disagreed + counts.unsupported
}

pub spec fn counts_row(
  line: RowReport,
  rules: RuleTable,
  options: Options,
  row: Int,
  log: [Case],
) -> Bool {
  adds_up(line.counts)
    and line.counts.cases == log.count(case => belongs(case, rules, options, row))
    and line.counts.agreed == log.count(case => is_agreed(case, rules, options, row))
    and line.counts.unsupported == line.unsupported_cases.size
    and lists_unsupported(line.unsupported_cases, rules, options, row, log)
}

pub spec fn names_row(line: RowReport, rules: RuleTable, row: Int) -> Bool {
  line.action == proposed_action(rules, row)
    and if rules.rows.get(row) is some(found) {
      line.name == found.name
    } else {
      line.name == "(default)"
    }
}

// The report has the table's rows in order, and then the default, each with its name and action.
pub spec fn names_every_row(report: Report, rules: RuleTable) -> Bool {
  report.rows.size == rules.rows.size + 1
    and every row, line in report.rows { names_row(line, rules, row) }
}

pub spec fn are_totals(counts: Counts, rows: [RowReport]) -> Bool {
  counts.cases == rows.sum(line => line.counts.cases)
    and counts.agreed == rows.sum(line => line.counts.agreed)
    and counts.disagreed == rows.sum(line => line.counts.disagreed)
    and counts.unsupported == rows.sum(line => line.counts.unsupported)
}

// Each case is listed as refused, or else counted in its own row and in no other. Together, they're
// the whole log.
pub spec fn counts_every_case(
  report: Report,
  rules: RuleTable,
  options: Options,
  log: [Case],
) -> Bool {
  report.rows.size == rules.rows.size + 1
    and (every row, line in report.rows { counts_row(line, rules, options, row, log) })
    and adds_up(report.counts)
    and report.refused_cases == positions_of(log, case => not is_usable(case, rules, options))
    and report.counts.cases + report.refused_cases.size == log.size
    and are_totals(report.counts, report.rows)
}

// Whether a case that passes a test has this name. An empty name is no name.
pub spec fn has_customer(log: [Case], name: Text, is_wanted: fn(Case) -> Bool) -> Bool {
  name != "" and log.any(case => is_wanted(case) and case.customer == name)
}

// Counts the customers of the cases that pass a test, each at their first such case.
pub spec fn customers_in(log: [Case], is_wanted: fn(Case) -> Bool) -> Int {
  last = log.last() else return 0
  earlier = log[..log.size - 1]
  is_new = is_wanted(last) and not has_customer(earlier, last.customer, is_wanted)
  customers_in(earlier, is_wanted) + if is_new { 1 } else { 0 }
}

// Each row counts the customers of all its cases, and the whole those of every accepted case. The
// report gives the way of drawing that was asked for, just if one of those cases has a name.
pub spec fn counts_customers(
  report: Report,
  rules: RuleTable,
  options: Options,
  log: [Case],
) -> Bool {
  has_names = log.any(case => is_usable(case, rules, options) and case.customer != "")
  (every row, line in report.rows {
    line.customers == customers_in(log, case => belongs(case, rules, options, row))
  })
    and report.customers == customers_in(log, case => is_usable(case, rules, options))
    and report.drawn == if has_names { some(options.drawn) } else { none }
}

// How many of a row's cases an estimate may speak for.
pub spec fn coverable(line: RowReport) -> Int {
  if line.counts.agreed > 0 { line.counts.cases - line.counts.unsupported } else { 0 }
}

pub spec fn owns_up(finding: Finding, counts: Counts, covered: Int, refused: Int) -> Bool {
  match finding {
    :complete(estimate) => {
      counts.agreed > 0
        and estimate.cases == covered == counts.cases + refused
        and counts.unsupported == refused == 0
    }
    :partial(estimate) => {
      counts.agreed > 0
        and estimate.cases == covered < counts.cases + refused
        and covered <= counts.cases - counts.unsupported
    }
    :no_evidence(:no_cases) => counts.agreed == 0 and counts.cases == 0
    :no_evidence(:unsupported) => counts.agreed == 0 and counts.unsupported == counts.cases > 0
    :no_evidence(:never_tried) => counts.agreed == 0 and counts.disagreed > 0
  }
}

// There's an estimate just where some case agreed. It never counts an unsupported case, or one from
// a row with no evidence, and it's called complete only if it leaves nothing out. The whole leaves
// out any case that was refused.
pub spec fn hides_no_gap(report: Report) -> Bool {
  (every line in report.rows { owns_up(line.finding, line.counts, coverable(line), 0) })
    and owns_up(
      report.finding,
      report.counts,
      report.rows.sum(line => coverable(line)),
      report.refused_cases.size,
    )
}

pub spec fn estimate_of(finding: Finding) -> Estimate? {
  match finding {
    :complete(estimate) | :partial(estimate) => estimate
    :no_evidence(_) => none
  }
}

// How far a figure may be from a limit and still be taken to be on it. It's about 1e-9.
pub spec fn tie_width() -> F64 { 1.0 / 1_073_741_824.0 }

pub spec fn rounded_half_up(count: F64) -> F64 { (count * (1.0 + tie_width())).round() }

pub spec fn warns_if_thin(finding: Finding, min_effective_cases: Int) -> Bool {
  estimate = estimate_of(finding) else return true
  estimate.warnings.any(warning => warning is :few_cases_dominate(_, _))
    == (rounded_half_up(estimate.effective_cases) < F64(min_effective_cases))
}

// Each row, and the whole, warns that a few cases dominate just if it has too few effective cases.
pub spec fn warns_where_thin(report: Report, min_effective_cases: Int) -> Bool {
  (every line in report.rows { warns_if_thin(line.finding, min_effective_cases) })
    and warns_if_thin(report.finding, min_effective_cases)
}

pub spec fn accepted_rewards(log: [Case], rules: RuleTable, options: Options) -> [F64] {
  log.filter(case => is_usable(case, rules, options)).map(case => case.reward)
}

// Whether a range runs from the least of some rewards to the most.
pub spec fn spans(range: Interval, rewards: [F64]) -> Bool {
  (every reward in rewards { range.low <= reward <= range.high })
    and (any reward in rewards { reward == range.low })
    and any reward in rewards { reward == range.high }
}

// The report gives the range that was asked for, or else the log's own, unless that's just a point.
pub spec fn states_range(report: Report, rules: RuleTable, options: Options, log: [Case]) -> Bool {
  rewards = accepted_rewards(log, rules, options)
  if options.reward_range is none {
    if report.reward_range is some(range) {
      range.low < range.high and spans(range, rewards)
    } else {
      every reward in rewards { reward == rewards[0] }
    }
  } else {
    identical(report.reward_range, options.reward_range)
  }
}

pub spec fn is_over_cap(case: Case, rules: RuleTable, options: Options, row: Int) -> Bool {
  is_agreed(case, rules, options, row)
    and options.weight_cap is some(most)
    and case.probabilities.get(case.action) is some(chance)
    and 1.0 / chance > most
}

pub spec fn capping_in(finding: Finding) -> Capping? { estimate_of(finding)?.capping }

// The positions of the capped cases that a finding tells of.
pub spec fn disclosed(finding: Finding) -> [Size] {
  if capping_in(finding) is some(capping) { capping.cases } else { [] }
}

// A cap is only told of where it cut some case, and it's the one that was asked for.
pub spec fn names_cap(capping: Capping?, cap: F64?) -> Bool {
  if capping is some(told) { told.cases.size > 0 and identical(some(told.cap), cap) } else { true }
}

// Each row lists just the cases whose weights are over the cap, and the whole lists the rows'.
pub spec fn discloses_cap(report: Report, rules: RuleTable, options: Options, log: [Case]) -> Bool {
  cap = options.weight_cap
  identical(report.weight_cap, cap)
    and (every row, line in report.rows {
      disclosed(line.finding) == positions_of(log, case => is_over_cap(case, rules, options, row))
        and names_cap(capping_in(line.finding), cap)
    })
    and disclosed(report.finding) == report.rows.flat_map(line => disclosed(line.finding))
    and names_cap(capping_in(report.finding), cap)
}

// Whether a total is a figure times some number of cases, with an interval just if the figure has.
spec fn is_total_of(total: Figure, figure: Figure, cases: F64) -> Bool {
  identical(total.value, figure.value * cases)
    and if figure.interval is some(ends) {
      total.interval is some(told)
        and identical(told.low, ends.low * cases)
        and identical(told.high, ends.high * cases)
    } else {
      total.interval is none
    }
}

// An estimate has a projection just if cases are expected. It has the same part of those as it
// covers of all that were offered, and its gain on each.
pub spec fn projects(finding: Finding, offered: Int, expected_cases: Int?) -> Bool {
  estimate = estimate_of(finding) else return true
  expected = expected_cases else return estimate.projection is none
  estimate.projection is some(projection)
    and identical(projection.cases, F64(expected) * (F64(estimate.cases) / F64(offered)))
    and is_total_of(projection.gain, estimate.gain, projection.cases)
}

// Each row, and the whole, is projected over the cases that were asked for, which the report gives.
// They're a mix like the whole log, so a case that's left out for any reason keeps its part.
pub spec fn projects_every_gain(report: Report, expected_cases: Int?, log: [Case]) -> Bool {
  report.expected_cases == expected_cases
    and (every line in report.rows { projects(line.finding, log.size, expected_cases) })
    and projects(report.finding, log.size, expected_cases)
}
