// Lemmas that show that the rows of a report follow the log, and add up to the whole.
part of replay

spec fn counts_group(line: RowReport, group: Group) -> Bool {
  line.counts.cases == group.observations.size + group.unsupported.size
    and line.counts.agreed == group.agreed()
    and adds_up(line.counts)
    and line.counts.unsupported == group.unsupported.size
}

proof fn rows_add_up(rows: [RowReport], groups: [Group]) {
  require rows.size == groups.size, every row, line in rows { counts_group(line, groups[row]) }
  claim rows.sum(line => line.counts.cases)
    == groups.sum(group => group.observations.size + group.unsupported.size)
  claim rows.sum(line => line.counts.agreed) == groups.sum(group => group.agreed())
  claim rows.sum(line => line.counts.disagreed)
    == rows.sum(line => line.counts.cases)
      - rows.sum(line => line.counts.agreed)
      - rows.sum(line => line.counts.unsupported)
  claim rows.sum(line => line.counts.unsupported) == groups.sum(group => group.unsupported.size)
  claim rows.sum(line => coverable(line)) == groups.sum(group => group.covered())

  if rows.size > 0 {
    rows_add_up(rows[..rows.size - 1], groups[..groups.size - 1])
  }
}

proof fn disclosures_add_up(rows: [RowReport], groups: [Group], cap: F64?) {
  require rows.size == groups.size
  require every row, line in rows { disclosed(line.finding) == groups[row].capped(cap) }
  claim rows.flat_map(line => disclosed(line.finding))
    == groups.flat_map(group => group.capped(cap))

  if rows.size > 0 {
    disclosures_add_up(rows[..rows.size - 1], groups[..groups.size - 1], cap)
  }
}

// A row's counts keep up with the log, if a case is added to just the ones that it belongs in.
proof fn counts_follow(
  group: Group,
  new_group: Group,
  rules: RuleTable,
  options: Options,
  row: Int,
  log: [Case],
  case: Case,
) {
  require holds_row(group, rules, options, row, log)
  require new_group.unsupported
    == group.unsupported + if is_unsupported(case, rules, options, row) { [log.size] } else { [] }
  require new_group.observations.size
    == group.observations.size + if is_supported(case, rules, options, row) { 1 } else { 0 }
  require new_group.agreed()
    == group.agreed() + if is_agreed(case, rules, options, row) { 1 } else { 0 }
  claim holds_row(new_group, rules, options, row, log + [case])
}

// Gives the groups and names that `has_every_due_interval` asks for.
proof fn intervals_are_due(
  report: Report,
  groups: List<Group>,
  names: Set<Text>,
  rules: RuleTable,
  options: Options,
  log: [Case],
) {
  require groups.size <= Size.max_items()
  require copies_log(groups, names, rules, options, log),
    gives_due_intervals(report, groups, options)
  claim has_every_due_interval(report, rules, options, log)
}
