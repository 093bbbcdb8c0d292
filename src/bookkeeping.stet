// The terms in which a Replay claims that what it keeps is true to the log. They're never compiled.
import ./acceptance { is_usable }
import ./cases { Case }
import ./groups { Group, Observation }
import ./options { Options }
import ./promises {
  belongs, customers_in, has_customer, is_agreed, is_supported, lists_unsupported, positions_of,
  proposed_action,
}
import ./roster { CustomerNumber, Roster, leads_to }
import ./rules { RuleTable }

// Whether a group has a row's counts, and lists its unsupported cases.
pub spec fn holds_row(
  group: Group,
  rules: RuleTable,
  options: Options,
  row: Int,
  log: [Case],
) -> Bool {
  group.observations.size + group.unsupported.size
      == log.count(case => belongs(case, rules, options, row))
    and group.agreed() == log.count(case => is_agreed(case, rules, options, row))
    and lists_unsupported(group.unsupported, rules, options, row, log)
}

// Whether these are a row's supported cases, each once and in order, just as the log has them.
pub spec fn copies_row(
  observations: [Observation],
  rules: RuleTable,
  options: Options,
  row: Int,
  log: [Case],
) -> Bool {
  observations.map(seen => seen.position)
      == positions_of(log, case => is_supported(case, rules, options, row))
    and every seen in observations {
      seen.position < log.size and copies(seen, log[seen.position], proposed_action(rules, row))
    }
}

spec fn copies(seen: Observation, case: Case, proposed: Text) -> Bool {
  case.probabilities.get(proposed) is some(chance)
    and identical(seen.chance, chance)
    and identical(seen.reward, case.reward)
    and seen.agrees == (case.action == proposed)
}

// Whether a roster has just the customers of the accepted cases.
pub spec fn holds_names(
  roster: Roster<Text>,
  rules: RuleTable,
  options: Options,
  log: [Case],
) -> Bool {
  opaque
  roster.named.size + roster.unnamed == customers_in(log, case => is_usable(case, rules, options))
    and every name: Text {
      roster.named.has(name) == has_customer(log, name, case => is_usable(case, rules, options))
    }
}

// Whether a roster has just the customers of a row's cases, by their places in `names`.
pub spec fn holds_customers(
  roster: Roster<CustomerNumber>,
  names: Set<Text>,
  rules: RuleTable,
  options: Options,
  row: Int,
  log: [Case],
) -> Bool {
  opaque
  roster.named.size + roster.unnamed
      == customers_in(log, case => belongs(case, rules, options, row))
    and every number: CustomerNumber {
      roster.named.has(number)
        == (Int(number) < names.size
          and has_customer(
            log,
            names.key_at(Int(number)),
            case => belongs(case, rules, options, row),
          ))
    }
}

// Whether each case that a row keeps leads to its own customer's name, or to none if it has none.
pub spec fn tells_customers_apart(group: Group, names: Set<Text>, log: [Case]) -> Bool {
  opaque
  every seen in group.observations {
    seen.position < log.size
      and leads_to(seen.customer, group.customers.named, names, log[seen.position].customer)
  }
}
