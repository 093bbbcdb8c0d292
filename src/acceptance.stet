// The terms in which the claims say what's accepted. They're never compiled, and they spell out
// each limit, so that a slip in the code can't change them too.
import ./cases { Case }
import ./options { InvalidSetup, Options }
import ./rules { Condition, Facts, Row, RuleTable }

pub spec fn has_sound_bounds(row: Row) -> Bool {
  every test in row.when {
    match test {
      :at_least(_, bound) | :above(_, bound) | :at_most(_, bound) | :below(_, bound) => {
        not bound.is_nan()
      }
      :equals(_, _) | :one_of(_, _) | :is_blank(_) => true
    }
  }
}

spec fn has_sound_cap(options: Options) -> Bool {
  if options.weight_cap is some(cap) { cap >= 1.0 } else { true }
}

spec fn has_sound_range(options: Options) -> Bool {
  if options.reward_range is some(range) { -1e100 <= range.low < range.high <= 1e100 } else { true }
}

spec fn has_sound_expected_cases(options: Options) -> Bool {
  if options.expected_cases is some(cases) { cases >= 1 } else { true }
}

pub spec fn is_sound_setup(rules: RuleTable, options: Options) -> Bool {
  (every row in rules.rows { has_sound_bounds(row) })
    and has_sound_cap(options)
    and 0.0 < options.confidence < 1.0
    and has_sound_range(options)
    and 0.0 <= options.probability_tolerance < 1.0
    and has_sound_expected_cases(options)
}

// Whether the reason that a setup was refused for is true of it.
pub spec fn setup_has(problem: InvalidSetup, rules: RuleTable, options: Options) -> Bool {
  match problem {
    :bad_bound(name) => any row in rules.rows { row.name == name and not has_sound_bounds(row) }
    :bad_weight_cap => not has_sound_cap(options)
    :bad_confidence => not (0.0 < options.confidence < 1.0)
    :bad_reward_range => not has_sound_range(options)
    :bad_tolerance => not (0.0 <= options.probability_tolerance < 1.0)
    :bad_expected_cases => not has_sound_expected_cases(options)
  }
}

spec fn is_in_range(reward: F64, options: Options) -> Bool {
  if options.reward_range is some(range) { range.low <= reward <= range.high } else { true }
}

// A probability that's less than 1e-12 from 0, on either side, counts as 0.
pub spec fn as_counted(probability: F64) -> F64 {
  if -1e-12 < probability < 1e-12 { 0.0 } else { probability }
}

spec fn adds_up_to_one(case: Case, tolerance: F64) -> Bool {
  total = case.probabilities.entry_list().sum(entry => as_counted(entry.value))
  not ((total - 1.0).abs() > tolerance + 1e-9)
}

pub spec fn had_a_chance(case: Case, action: Text) -> Bool {
  case.probabilities.get(action) is some(chance) and chance >= 1e-12
}

pub spec fn has_sound_probabilities(case: Case, tolerance: F64) -> Bool {
  (every _, probability in case.probabilities { -1e-12 < probability <= 1.0 })
    and adds_up_to_one(case, tolerance)
    and had_a_chance(case, case.action)
}

// Whether the fact that a condition tests is there, and is blank or of the kind that it tests.
pub spec fn can_answer(facts: Facts, test: Condition) -> Bool {
  match test {
    :equals(fact, _) | :one_of(fact, _) => facts.get(fact) is some(:text(_) | :blank)
    :at_least(fact, _) | :above(fact, _) | :at_most(fact, _) | :below(fact, _) => {
      facts.get(fact) is some(:blank)
        or (facts.get(fact) is some(:number(number)) and not number.is_nan())
    }
    :is_blank(fact) => facts.has(fact)
  }
}

pub spec fn has_tested_facts(case: Case, rules: RuleTable) -> Bool {
  every row in rules.rows {
    every test in row.when { can_answer(case.facts, test) }
  }
}

pub spec fn is_usable(case: Case, rules: RuleTable, options: Options) -> Bool {
  opaque  // The proofs about rows only need to know whether it holds, and are quicker this way.
  -1e100 <= case.reward <= 1e100
    and is_in_range(case.reward, options)
    and has_sound_probabilities(case, options.probability_tolerance)
    and has_tested_facts(case, rules)
}
