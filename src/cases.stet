// A logged decision, and what makes one unusable.
import ./acceptance { as_counted, has_sound_probabilities, has_tested_facts, is_usable }
import ./options { Options, reward_limit }
import ./rounding { as_chance, misses_one }
import ./rules { Facts, RuleTable }

pub data Case {
  facts: Facts,
  action: Text,                   // What the old rules did.
  reward: F64,                    // What came of it. More is better.
  probabilities: Map<Text, F64>,  // The chance that each action had. One that's absent had none.
  customer: Text = "",            // Whose case it was. With no name, it's a customer of its own.
}

pub type CaseFault =
  | missing_fact(Text)
  | wrong_kind_of_fact(Text)
  | bad_reward(F64)
  | reward_out_of_range(F64)
  | bad_probability(Text)
  | bad_total(F64)
  | impossible_action(Text)

// `position` counts from 0, among all the cases that were offered.
pub data InvalidCase { position: Size, fault: CaseFault }

pub InvalidCase is Shown {
  fn text(self) -> Text {
    reason = match @fault {
      :missing_fact(fact) => "the table tests \"{fact}\", which the case doesn't have"
      :wrong_kind_of_fact(fact) => "\"{fact}\" isn't the kind of value that the table tests it as"
      :bad_reward(reward) => "the reward is {reward}, and has to be within {reward_limit} of 0"
      :reward_out_of_range(reward) => "the reward is {reward}, which is outside reward_range"
      :bad_probability(action) => "the probability of \"{action}\" isn't from 0 to 1"
      :bad_total(total) => "the probabilities add up to {total}, not 1 (see probability_tolerance)"
      :impossible_action(action) => "\"{action}\" was taken, but its probability is 0 or nearly so"
    }

    "case {@position}: {reason}"
  }
}

// Returns 0 for an action that's absent, or whose probability is less than 1e-12 from 0.
pub fn Case.chance_of(self, action: Str) -> F64 { as_chance(@probabilities.get(action) else 0.0) }

// Returns the reason that a case can't be used to judge a table, if there is one.
pub fn Case.fault(self, rules: RuleTable, options: Options) -> CaseFault? {
  claim (result is none) == is_usable(self, rules, options)

  if not (@reward.abs() <= reward_limit) { return :bad_reward(@reward) }
  if options.reward_range is some(range) and not (range.low <= @reward <= range.high) {
    return :reward_out_of_range(@reward)
  }

  @probability_fault(options.probability_tolerance) else @fact_fault(rules)
}

fn Case.probability_fault(self, tolerance: F64) -> CaseFault? {
  claim (result is none) == has_sound_probabilities(self, tolerance)

  spec entries = @probabilities.entry_list()
  var total = 0.0
  for action, probability in @probabilities {
    invariant identical(
      total,
      entries[..entries.size - _rest.size()].sum(entry => as_counted(entry.value)),
    )

    chance = as_chance(probability)
    if not (0.0 <= chance <= 1.0) { return :bad_probability(action) }
    total += chance
  }

  // If some of the probability is missing, an absent action may have had a chance after all.
  if misses_one(total, tolerance) { return :bad_total(total) }
  if @chance_of(@action) == 0.0 { return :impossible_action(@action) }
  none
}

// Without this check, a misspelled fact would quietly send a row's cases to the rows below it.
fn Case.fact_fault(self, rules: RuleTable) -> CaseFault? {
  claim (result is none) == has_tested_facts(self, rules)

  for row in rules.rows {
    for test in row.when {
      value = @facts.get(test.fact()) else return :missing_fact(test.fact())
      if not test.can_test(value) { return :wrong_kind_of_fact(test.fact()) }
    }
  }

  none
}
