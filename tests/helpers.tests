// A table and cases that the other tests share.
import rule_replay { Case, Row, RuleTable, Value }

// Proposes a coupon for the tiers "gold" and "blue", and nothing for the rest.
pub fn offers() -> RuleTable {
  RuleTable {
    rows: [
      Row { name: "gold", when: [:equals("tier", "gold")], action: "coupon" },
      Row { name: "blue", when: [:equals("tier", "blue")], action: "coupon" },
    ],
    default_action: "nothing",
  }
}

// A case in which the old rules chose between "coupon" and "nothing".
pub fn logged(tier: Str, coupon_chance: F64, action: Str, reward: F64) -> Case {
  Case {
    facts: Map.of_pairs([("tier", Value.text(tier))]),
    action,
    reward,
    probabilities: Map.of_pairs([("coupon", coupon_chance), ("nothing", 1.0 - coupon_chance)]),
  }
}
