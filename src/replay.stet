// Sorts a log's cases into a table's rows, and reports on each.
import ./cases { Case, InvalidCase }
import ./estimate { finding_for }
import ./groups { Group, Observation, counts_of }
import ./options { InvalidSetup, Options, check_setup }
import ./report { Interval, Report, RowReport }
import ./rules { RuleTable }
import ./uncertainty { Yardstick, shows_range }

// Takes a log one case at a time, so that the whole of it needn't be in memory.
pub type Replay {
  rules: RuleTable,
  options: Options,
  groups: List<Group>,
  size: Size,
  rewards_seen: Interval?,
} where groups.size == rules.rows.size + 1

pub fn Replay.new(take rules: RuleTable, options: Options = Options {}) -> Replay
    fails InvalidSetup {
  check_setup(rules, options)
  groups = List.filled(rules.rows.size + 1, Group {})
  Replay { rules, options, groups, size: 0, rewards_seen: none }
}

// Adds the log's next case. One that's refused changes nothing.
pub fn Replay.add(edit self, case: Case) fails InvalidCase {
  position = @size
  if case.fault(@rules, @options) is some(fault) { fail InvalidCase { position, fault } }

  row = @rules.row_for(case.facts)
  proposed = @rules.action_at(row)
  chance = case.chance_of(proposed)
  if chance > 0.0 {
    agrees = case.action == proposed
    @groups[row].observations.push(Observation { position, chance, agrees, reward: case.reward })
  } else {
    @groups[row].unsupported.push(position)
  }

  so_far = @rewards_seen else Interval { low: case.reward, high: case.reward }
  @rewards_seen = so_far.including(case.reward)

  @size += 1
}

// Reports on the cases that have been added so far.
pub fn Replay.report(self) -> Report {
  reward_range = @reward_range()
  yardstick = reward_range.map(range => Yardstick.new(range, @options.confidence))
  Report {
    counts: counts_of(@groups),
    finding: finding_for(@groups, @options, yardstick),
    rows: List.filled_by(@groups.size, row => @row_report(row, yardstick)),
    weight_cap: @options.weight_cap,
    confidence: @options.confidence,
    reward_range,
  }
}

fn Replay.reward_range(self) -> Interval? {
  if @options.reward_range is some(given) { return given }
  seen = try @rewards_seen
  if shows_range(seen, @size, @options.confidence) { seen } else { none }
}

fn Replay.row_report(self, row: Size, yardstick: Yardstick?) -> RowReport {
  alone = @groups[row..row + 1]
  RowReport {
    name: if row < @rules.rows.size { @rules.rows[row].name } else { "(default)" },
    action: @rules.action_at(row),
    counts: counts_of(alone),
    finding: finding_for(alone, @options, yardstick),
    unsupported_cases: @groups[row].unsupported,
  }
}
