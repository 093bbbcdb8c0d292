import ./rules { Row, Value }

fn offers() -> RuleTable {
  RuleTable {
    rows: [
      Row { name: "gold", when: [:equals("tier", "gold")], action: "a" },
      Row { name: "big", when: [:above("cart", 99.0)], action: "a" },
    ],
    default_action: "b",
  }
}

fn sound_case() -> Case {
  Case {
    facts: Map.of_pairs([("tier", Value.text("gold")), ("cart", Value.number(5.0))]),
    action: "a",
    reward: 1.0,
    probabilities: Map.of_pairs([("a", 0.25), ("b", 0.75)]),
  }
}

fn fault_with_chances(a: F64, b: F64) -> CaseFault? {
  Case { ..sound_case(), probabilities: Map.of_pairs([("a", a), ("b", b)]) }.fault(
    offers(),
    Options {},
  )
}

test fault_with_chances {
  0.25, 0.75     => none
  1.0, 0.0       => none
  0.33, 0.66     => none
  0.34, 0.67     => none
  1.5, -0.5      => some(:bad_probability("a"))
  1.0, -0.001    => some(:bad_probability("b"))
  1.0, F64.nan() => some(:bad_probability("b"))
  0.0, 1.0       => some(:impossible_action("a"))
  1e-300, 1.0    => some(:impossible_action("a"))
  1.0, 1e-300    => none
  9.9e-13, 1.0   => some(:impossible_action("a"))
  -9.9e-13, 1.0  => some(:impossible_action("a"))
  1e-12, 1.0     => none
  1.0, -9.9e-13  => none
  1.0, -1e-12    => some(:bad_probability("b"))
}

test "the probabilities have to add up to 1" {
  expect fault_with_chances(0.25, 0.5) == :bad_total(0.75)
  expect fault_with_chances(0.75, 0.5) == :bad_total(1.25)
}

test "an action that isn't listed had no chance, so it can't have been taken" {
  expect sound_case().chance_of("c") == 0.0
  expect Case { ..sound_case(), action: "c" }.fault(offers(), Options {}) == :impossible_action("c")
}

test "a reward has to be a number that can be worked with" {
  reward = each(F64.nan(), F64.infinity(), -1e101)
  expect Case { ..sound_case(), reward }.fault(offers(), Options {}) is some(:bad_reward(_))
  expect Case { ..sound_case(), reward: -1e100 }.fault(offers(), Options {}) is none
}

fn fault_with_fact(fact: Str, value: Value) -> CaseFault? {
  var case = sound_case()
  case.facts[fact] = value
  case.fault(offers(), Options {})
}

test fault_with_fact {
  "cart", :blank             => none
  "tier", :blank             => none
  "unused", :number(1.0)     => none
  "cart", :text("5")         => some(:wrong_kind_of_fact("cart"))
  "cart", :number(F64.nan()) => some(:wrong_kind_of_fact("cart"))
  "tier", :number(1.0)       => some(:wrong_kind_of_fact("tier"))
}

test "a case needs every fact that the table tests, even if an earlier row takes it" {
  var case = sound_case()
  _ = case.facts.swap_remove("cart")
  expect case.fault(offers(), Options {}) == :missing_fact("cart")
}

test "a refusal says which case it was, and why" {
  expect "{InvalidCase { position: 7, fault: :bad_total(0.75) }}"
    == "case 7: the probabilities add up to 0.75, not 1 (see probability_tolerance)"
}

fn reason_for(fault: CaseFault) -> Text {
  "{InvalidCase { position: 0, fault }}".trim_prefix("case 0: ")
}

test reason_for {
  :missing_fact("cart")       => `the table tests "cart", which the case doesn't have`
  :wrong_kind_of_fact("cart") => `"cart" isn't the kind of value that the table tests it as`
  :bad_reward(2e100)          => "the reward is 2e+100, and has to be within 1e+100 of 0"
  :reward_out_of_range(2.5)   => "the reward is 2.5, which is outside reward_range"
  :bad_probability("a")       => `the probability of "a" isn't from 0 to 1`
  :impossible_action("a")     => `"a" was taken, but its probability is 0 or nearly so`
}
