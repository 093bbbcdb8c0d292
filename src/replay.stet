// Sorts a log's cases into a table's rows, and reports on each.
part proofs/customers, proofs/replay

import ./acceptance { is_sound_setup, is_usable, setup_has }
import ./bookkeeping { copies_row, holds_customers, holds_names, holds_row, tells_customers_apart }
import ./cases { Case, InvalidCase }
import ./due_intervals {
  copies_log, gives_due_intervals, has_due_intervals, has_every_due_interval,
}
import ./estimate { finding_for }
import ./groups { Group, Observation, counts_of }
import ./options { InvalidSetup, Options, check_setup }
import ./promises {
  accepted_rewards, adds_up, are_totals, belongs, capping_in, counts_customers, counts_every_case,
  counts_row, coverable, customers_in, disclosed, discloses_cap, hides_no_gap, is_agreed,
  is_over_cap, is_supported, is_unsupported, names_cap, names_every_row, names_row, owns_up,
  positions_of, projects, projects_every_gain, spans, states_range, warns_if_thin, warns_where_thin,
}
import ./report { Interval, Report, RowReport }
import ./roster {
  CustomerNumber, NumberInRow, Roster, is_noted, leads_to, note_customer, number_in_whole,
}
import ./row_finder { RowFinder }
import ./rules { RuleTable }
import ./uncertainty { Yardstick }

// Takes a log one case at a time, so that the whole of it needn't be in memory.
pub type Replay {
  pub readonly rules: RuleTable,
  pub readonly options: Options,
  pub readonly log: ProofOnly<List<Case>>,  // The cases that were offered. Only claims have it.
  finder: RowFinder,
  groups: List<Group>,
  pub readonly size: Size,  // How many were accepted.
  refused: List<Size>,      // The positions of the others.
  rewards_seen: Interval?,
  customers: Roster<Text>,
} where groups.size == rules.rows.size + 1
  claim @finder.is_for(@rules)
  claim @size + @refused.size == @log.size
    and @size == @groups.sum(group => group.observations.size + group.unsupported.size)
  claim @refused == positions_of(@log, case => not is_usable(case, @rules, @options))
  claim every row, group in @groups { holds_row(group, @rules, @options, row, @log) }
  claim every row, group in @groups { copies_row(group.observations, @rules, @options, row, @log) }
  claim every row, group in @groups {
    group.capped(@options.weight_cap)
      == positions_of(@log, case => is_over_cap(case, @rules, @options, row))
  }
  claim holds_names(@customers, @rules, @options, @log)
  claim every row, group in @groups {
    holds_customers(group.customers, @customers.named, @rules, @options, row, @log)
  }
  claim every group in @groups { tells_customers_apart(group, @customers.named, @log) }
  claim if @rewards_seen is some(range) {
    spans(range, accepted_rewards(@log, @rules, @options))
  } else {
    accepted_rewards(@log, @rules, @options).size == 0
  }

pub fn Replay.new(take rules: RuleTable, options: Options = Options {}) -> Replay
    fails InvalidSetup {
  claim succeeds == is_sound_setup(old rules, options)
  claim if fails problem { setup_has(problem, old rules, options) }
  claim if succeeds {
    identical(result.rules, old rules)
      and identical(result.options, options)
      and result.log.size == 0
  }

  check_setup(rules, options)
  finder = RowFinder.of(rules)
  groups = List.filled(rules.rows.size + 1, Group {})
  Replay {
    rules,
    options,
    log: proof_only([]),
    finder,
    groups,
    size: 0,
    refused: [],
    rewards_seen: none,
    customers: Roster {},
  }
}

// Adds the log's next case. One that's refused keeps its position, and the report lists it.
pub fn Replay.add(edit self, case: Case) fails InvalidCase {
  claim succeeds == is_usable(case, @rules, @options)
  claim if fails refusal { refusal.position == (old @log).size }
  claim identical(@log, old @log + [case])
  claim if fails {
    identical(self, Replay { ..old self, log: @log, refused: @refused })
  }

  claim identical(@rules, old @rules) and identical(@options, old @options)

  position = @offered()
  @log = proof_only(@log + [case])
  if case.fault(@rules, @options) is some(fault) {
    @refused.push(position)
    proof refusal_adds_no_customer(old self, case)
    fail InvalidCase { position, fault }
  }

  row = @finder.row_for(case.facts)
  proposed = @rules.action_at(row)
  chance = case.chance_of(proposed)
  customer = note_customer(case.customer, edit @customers, edit @groups[row].customers)
  if chance > 0.0 {
    agrees = case.action == proposed
    seen = Observation { position, chance, agrees, reward: case.reward, customer }
    @groups[row].observations.push(seen)
  } else {
    @groups[row].unsupported.push(position)
  }

  so_far = @rewards_seen else Interval { low: case.reward, high: case.reward }
  @rewards_seen = so_far.including(case.reward)
  @size += 1
  proof books_keep_up(old self, case, customer, @groups, @customers)
}

// Reports on the cases that have been offered so far.
pub fn Replay.report(self) -> Report {
  claim names_every_row(result, @rules)
  claim counts_every_case(result, @rules, @options, @log)
  claim counts_customers(result, @rules, @options, @log)
  claim hides_no_gap(result)
  claim warns_where_thin(result, @options.min_effective_cases)
  claim states_range(result, @rules, @options, @log)
  claim has_every_due_interval(result, @rules, @options, @log)
  claim discloses_cap(result, @rules, @options, @log)
  claim projects_every_gain(result, @options.expected_cases, @log)

  reward_range = @reward_range()
  yardstick = reward_range.map(range => Yardstick.new(range, @options.confidence))
  rows = List.filled_by(@groups.size, row => @row_report(row, yardstick))
  counts = counts_of(@groups)
  proof rows_add_up(rows, @groups)
  proof disclosures_add_up(rows, @groups, @options.weight_cap)
  prove are_totals(counts, rows)
  proof has_names_if_log_does(@customers, @rules, @options, @log)

  report = Report {
    counts,
    customers: @customers.size(),
    finding: finding_for(@groups, @customers.named, @offered(), @refused.size, @options, yardstick),
    rows,
    refused_cases: @refused,
    weight_cap: @options.weight_cap,
    confidence: @options.confidence,
    reward_range,
    drawn: if @customers.named.is_empty() { none } else { @options.drawn },
    expected_cases: @options.expected_cases,
  }

  proof intervals_are_due(report, @groups, @customers.named, @rules, @options, @log)
  report
}

fn Replay.offered(self) -> Size { @size + @refused.size }

fn Replay.reward_range(self) -> Interval? {
  if @options.reward_range is some(given) { return given }
  seen = try @rewards_seen
  if seen.low < seen.high { seen } else { none }
}

fn Replay.row_report(self, row: Size, yardstick: Yardstick?) -> RowReport {
  require row < @groups.size
  claim names_row(result, @rules, row)
  claim counts_row(result, @rules, @options, row, @log) and counts_group(result, @groups[row])
  claim result.customers == customers_in(@log, case => belongs(case, @rules, @options, row))
  claim owns_up(result.finding, result.counts, coverable(result), 0)
  claim warns_if_thin(result.finding, @options.min_effective_cases)
  claim has_due_intervals(result.finding, @groups[row..row + 1], yardstick?.reward_range, @options)
  claim disclosed(result.finding) == @groups[row].capped(@options.weight_cap)
  claim names_cap(capping_in(result.finding), @options.weight_cap)
  claim projects(result.finding, @log.size, @options.expected_cases)

  alone = @groups[row..row + 1]
  RowReport {
    name: if row < @rules.rows.size { @rules.rows[row].name } else { "(default)" },
    action: @rules.action_at(row),
    counts: counts_of(alone),
    customers: @groups[row].customers.size(),
    finding: finding_for(alone, @customers.named, @offered(), 0, @options, yardstick),
    unsupported_cases: @groups[row].unsupported,
  }
}
