// Lemmas that show that the rows of a report add up to the whole.
part of replay

spec fn counts_group(line: RowReport, group: Group) -> Bool {
  line.counts.cases == group.observations.size + group.unsupported.size
    and line.counts.agreed == group.agreed()
    and adds_up(line.counts)
    and line.counts.unsupported == group.unsupported.size
}

proof fn rows_add_up(rows: [RowReport], groups: [Group]) {
  require rows.size == groups.size, every row, line in rows { counts_group(line, groups[row]) }
  claim rows.sum(line => line.counts.cases)
    == groups.sum(group => group.observations.size + group.unsupported.size)
  claim rows.sum(line => line.counts.agreed) == groups.sum(group => group.agreed())
  claim rows.sum(line => line.counts.disagreed)
    == rows.sum(line => line.counts.cases)
      - rows.sum(line => line.counts.agreed)
      - rows.sum(line => line.counts.unsupported)
  claim rows.sum(line => line.counts.unsupported) == groups.sum(group => group.unsupported.size)
  claim rows.sum(line => coverable(line)) == groups.sum(group => group.covered())

  if rows.size > 0 {
    rows_add_up(rows[..rows.size - 1], groups[..groups.size - 1])
  }
}

proof fn disclosures_add_up(rows: [RowReport], groups: [Group], cap: F64?) {
  require rows.size == groups.size
  require every row, line in rows { disclosed(line.finding) == groups[row].capped(cap) }
  claim rows.flat_map(line => disclosed(line.finding))
    == groups.flat_map(group => group.capped(cap))

  if rows.size > 0 {
    disclosures_add_up(rows[..rows.size - 1], groups[..groups.size - 1], cap)
  }
}

proof fn refusal_adds_no_customer(
  whole: Roster<Text>,
  groups: [Group],
  rules: RuleTable,
  options: Options,
  log: [Case],
  case: Case,
) {
  require not is_usable(case, rules, options), holds_names(whole, rules, options, log)
  require every row, group in groups {
    holds_customers(group.customers, whole.named, rules, options, row, log)
  }

  require every group in groups { tells_customers_apart(group, whole.named, log) }
  claim holds_names(whole, rules, options, log + [case])
  claim every row, group in groups {
    holds_customers(group.customers, whole.named, rules, options, row, log + [case])
  }

  claim every group in groups { tells_customers_apart(group, whole.named, log + [case]) }
}

spec fn name_of(case: Case) -> Text? {
  if case.customer == "" { none } else { case.customer }
}

proof fn names_follow(
  whole: Roster<Text>,
  new_whole: Roster<Text>,
  rules: RuleTable,
  options: Options,
  log: [Case],
  case: Case,
) {
  require is_usable(case, rules, options), holds_names(whole, rules, options, log)
  require is_noted(whole, new_whole, name_of(case))
  claim holds_names(new_whole, rules, options, log + [case])
}

proof fn row_follows(
  whole: Roster<Text>,
  new_whole: Roster<Text>,
  roster: Roster<CustomerNumber>,
  new_roster: Roster<CustomerNumber>,
  customer: CustomerNumber?,
  rules: RuleTable,
  options: Options,
  row: Int,
  log: [Case],
  case: Case,
) {
  require is_usable(case, rules, options), holds_names(whole, rules, options, log)
  require is_noted(whole, new_whole, name_of(case))
  require holds_customers(roster, whole.named, rules, options, row, log)
  require if belongs(case, rules, options, row) {
    leads_to(customer, new_roster.named, new_whole.named, case.customer)
      and is_noted(roster, new_roster, number_in_whole(customer, new_roster))
  } else {
    identical(roster, new_roster)
  }

  claim holds_customers(new_roster, new_whole.named, rules, options, row, log + [case])
}

proof fn still_apart(
  group: Group,
  new_group: Group,
  names: Set<Text>,
  new_names: Set<Text>,
  log: [Case],
  case: Case,
) {
  require tells_customers_apart(group, names, log)
  require names.keys().is_prefix_of(new_names.keys()),
    group.customers.named.keys().is_prefix_of(new_group.customers.named.keys())
  require every at, seen in new_group.observations {
    if at < group.observations.size {
      identical(seen, group.observations[at])
    } else {
      seen.position == log.size
        and leads_to(seen.customer, new_group.customers.named, new_names, case.customer)
    }
  }

  claim tells_customers_apart(new_group, new_names, log + [case])
}

proof fn counts_follow(
  group: Group,
  new_group: Group,
  rules: RuleTable,
  options: Options,
  row: Int,
  log: [Case],
  case: Case,
) {
  require holds_row(group, rules, options, row, log)
  require new_group.unsupported
    == group.unsupported + if is_unsupported(case, rules, options, row) { [log.size] } else { [] }
  require new_group.observations.size
    == group.observations.size + if is_supported(case, rules, options, row) { 1 } else { 0 }
  require new_group.agreed()
    == group.agreed() + if is_agreed(case, rules, options, row) { 1 } else { 0 }
  claim holds_row(new_group, rules, options, row, log + [case])
}

proof fn has_names_if_log_does(
  whole: Roster<Text>,
  rules: RuleTable,
  options: Options,
  log: [Case],
) {
  require holds_names(whole, rules, options, log)
  claim (whole.named.size > 0)
    == log.any(case => is_usable(case, rules, options) and case.customer != "")

  prove every case in log {
    if is_usable(case, rules, options) and case.customer != "" { whole.named.has(case.customer) }
  }
}

proof fn intervals_are_due(
  report: Report,
  groups: List<Group>,
  names: Set<Text>,
  rules: RuleTable,
  options: Options,
  log: [Case],
) {
  require groups.size <= Size.max_items()
  require copies_log(groups, names, rules, options, log),
    gives_due_intervals(report, groups, options)
  claim has_every_due_interval(report, rules, options, log)
}
