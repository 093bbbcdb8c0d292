// Lemmas that show that the rosters keep up with the log, as each case is added to it.
part of replay

proof fn refusal_adds_no_customer(before: Replay, case: Case) {
  require not is_usable(case, before.rules, before.options)

  spec log = before.log + [case]
  claim holds_names(before.customers, before.rules, before.options, log)
  claim every row, group in before.groups {
    holds_customers(group.customers, before.customers.named, before.rules, before.options, row, log)
  }

  claim every group in before.groups { tells_customers_apart(group, before.customers.named, log) }
}

spec fn name_of(case: Case) -> Text? {
  if case.customer == "" { none } else { case.customer }
}

proof fn names_follow(
  whole: Roster<Text>,
  new_whole: Roster<Text>,
  rules: RuleTable,
  options: Options,
  log: [Case],
  case: Case,
) {
  require is_usable(case, rules, options), holds_names(whole, rules, options, log)
  require is_noted(whole, new_whole, name_of(case))
  claim holds_names(new_whole, rules, options, log + [case])
}

// A name keeps its number as others are added, so every row's roster stays right.
proof fn row_follows(
  whole: Roster<Text>,
  new_whole: Roster<Text>,
  roster: Roster<CustomerNumber>,
  new_roster: Roster<CustomerNumber>,
  customer: NumberInRow?,
  rules: RuleTable,
  options: Options,
  row: Int,
  log: [Case],
  case: Case,
) {
  require is_usable(case, rules, options), holds_names(whole, rules, options, log)
  require is_noted(whole, new_whole, name_of(case))
  require holds_customers(roster, whole.named, rules, options, row, log)
  require if belongs(case, rules, options, row) {
    leads_to(customer, new_roster.named, new_whole.named, case.customer)
      and is_noted(roster, new_roster, number_in_whole(customer, new_roster))
  } else {
    identical(roster, new_roster)
  }

  claim holds_customers(new_roster, new_whole.named, rules, options, row, log + [case])
}

// Rosters only grow at the end, so the cases that were kept still lead to the same names.
proof fn still_apart(
  group: Group,
  new_group: Group,
  names: Set<Text>,
  new_names: Set<Text>,
  log: [Case],
  case: Case,
) {
  require tells_customers_apart(group, names, log)
  require names.keys().is_prefix_of(new_names.keys()),
    group.customers.named.keys().is_prefix_of(new_group.customers.named.keys())
  require every at, seen in new_group.observations {
    if at < group.observations.size {
      identical(seen, group.observations[at])
    } else {
      seen.position == log.size
        and leads_to(seen.customer, new_group.customers.named, new_names, case.customer)
    }
  }

  claim tells_customers_apart(new_group, new_names, log + [case])
}

proof fn has_names_if_log_does(
  whole: Roster<Text>,
  rules: RuleTable,
  options: Options,
  log: [Case],
) {
  require holds_names(whole, rules, options, log)
  claim (whole.named.size > 0)
    == log.any(case => is_usable(case, rules, options) and case.customer != "")

  prove every case in log {
    if is_usable(case, rules, options) and case.customer != "" { whole.named.has(case.customer) }
  }
}
