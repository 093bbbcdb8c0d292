// Lemmas that show that the rows of a report follow the log, and add up to the whole.
part of replay

spec fn counts_group(line: RowReport, group: Group) -> Bool {
  line.counts.cases == group.observations.size + group.unsupported.size
    and line.counts.agreed == group.agreed()
    and adds_up(line.counts)
    and line.counts.unsupported == group.unsupported.size
}

proof fn rows_add_up(rows: [RowReport], groups: [Group]) {
  require rows.size == groups.size, every row, line in rows { counts_group(line, groups[row]) }
  claim rows.sum(line => line.counts.cases)
    == groups.sum(group => group.observations.size + group.unsupported.size)
  claim rows.sum(line => line.counts.agreed) == groups.sum(group => group.agreed())
  claim rows.sum(line => line.counts.disagreed)
    == rows.sum(line => line.counts.cases)
      - rows.sum(line => line.counts.agreed)
      - rows.sum(line => line.counts.unsupported)
  claim rows.sum(line => line.counts.unsupported) == groups.sum(group => group.unsupported.size)
  claim rows.sum(line => coverable(line)) == groups.sum(group => group.covered())

  if rows.size > 0 {
    rows_add_up(rows[..rows.size - 1], groups[..groups.size - 1])
  }
}

proof fn disclosures_add_up(rows: [RowReport], groups: [Group], cap: F64?) {
  require rows.size == groups.size
  require every row, line in rows { disclosed(line.finding) == groups[row].capped(cap) }
  claim rows.flat_map(line => disclosed(line.finding))
    == groups.flat_map(group => group.capped(cap))

  if rows.size > 0 {
    disclosures_add_up(rows[..rows.size - 1], groups[..groups.size - 1], cap)
  }
}

// Whether a row's group is what it was, with the next case added as `Replay.add` does it.
spec fn has_taken(
  before: Replay,
  case: Case,
  customer: NumberInRow?,
  whole: Roster<Text>,
  row: Size,
  group: Group,
) -> Bool {
  was = before.groups[row]
  (rules, options) = (before.rules, before.options)
  leads_to(customer, group.customers.named, whole.named, case.customer)
    and is_noted(was.customers, group.customers, number_in_whole(customer, group.customers))
    and if is_supported(case, rules, options, row) {
      group.unsupported == was.unsupported
        and group.observations.last() is some(seen)
        and identical(group.observations, was.observations + [seen])
        and seen.position == before.log.size
        and seen.customer == customer
        and seen.agrees == is_agreed(case, rules, options, row)
    } else {
      group.unsupported == was.unsupported + [before.log.size]
        and identical(group.observations, was.observations)
    }
}

// What a replay keeps stays true to the log, if an accepted case changes only its own row's group.
proof fn books_keep_up(
  before: Replay,
  case: Case,
  customer: NumberInRow?,
  groups: [Group],
  whole: Roster<Text>,
) {
  require is_usable(case, before.rules, before.options), groups.size == before.groups.size
  require is_noted(before.customers, whole, name_of(case))
  require every row, group in groups {
    if belongs(case, before.rules, before.options, row) {
      has_taken(before, case, customer, whole, row, group)
    } else {
      identical(group, before.groups[row])
    }
  }

  spec rules = before.rules
  spec options = before.options
  spec log = before.log + [case]
  claim every row, group in groups { holds_row(group, rules, options, row, log) } by {
    counts_follow(before.groups[row], group, rules, options, row, before.log, case)
  }

  claim holds_names(whole, rules, options, log) by {
    names_follow(before.customers, whole, rules, options, before.log, case)
  }

  claim every row, group in groups {
    holds_customers(group.customers, whole.named, rules, options, row, log)
  } by {
    row_follows(
      before.customers,
      whole,
      before.groups[row].customers,
      group.customers,
      customer,
      rules,
      options,
      row,
      before.log,
      case,
    )
  }

  claim every row, group in groups { tells_customers_apart(group, whole.named, log) } by {
    still_apart(before.groups[row], group, before.customers.named, whole.named, before.log, case)
  }

  claim identical(
    accepted_rewards(log, rules, options),
    accepted_rewards(before.log, rules, options) + [case.reward],
  )
}

// A row's counts keep up with the log, if a case is added to just the ones that it belongs in.
proof fn counts_follow(
  group: Group,
  new_group: Group,
  rules: RuleTable,
  options: Options,
  row: Int,
  log: [Case],
  case: Case,
) {
  require holds_row(group, rules, options, row, log)
  require new_group.unsupported
    == group.unsupported + if is_unsupported(case, rules, options, row) { [log.size] } else { [] }
  require new_group.observations.size
    == group.observations.size + if is_supported(case, rules, options, row) { 1 } else { 0 }
  require new_group.agreed()
    == group.agreed() + if is_agreed(case, rules, options, row) { 1 } else { 0 }
  claim holds_row(new_group, rules, options, row, log + [case])
}

// Gives the groups and names that `has_every_due_interval` asks for.
proof fn intervals_are_due(
  report: Report,
  groups: List<Group>,
  names: Set<Text>,
  rules: RuleTable,
  options: Options,
  log: [Case],
) {
  require groups.size <= Size.max_items()
  require copies_log(groups, names, rules, options, log),
    gives_due_intervals(report, groups, options)
  claim has_every_due_interval(report, rules, options, log)
}
