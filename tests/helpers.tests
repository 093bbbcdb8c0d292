// A table and cases that the other tests share.
import rule_replay { Case, Estimate, Figure, Finding, Interval, Row, RuleTable, Value }

// Proposes a coupon for the tiers "gold" and "blue", and nothing for the rest.
pub fn offers() -> RuleTable {
  RuleTable {
    rows: [
      Row { name: "gold", when: [:equals("tier", "gold")], action: "coupon" },
      Row { name: "blue", when: [:equals("tier", "blue")], action: "coupon" },
    ],
    default_action: "nothing",
  }
}

// A case in which the old rules chose between "coupon" and "nothing".
pub fn logged(tier: Str, coupon_chance: F64, action: Str, reward: F64) -> Case {
  Case {
    facts: Map.of_pairs([("tier", Value.text(tier))]),
    action,
    reward,
    probabilities: Map.of_pairs([("coupon", coupon_chance), ("nothing", 1.0 - coupon_chance)]),
  }
}

pub fn estimate_in(finding: Finding) -> Estimate {
  match finding {
    :complete(estimate) | :partial(estimate) => estimate
    :no_evidence(gap) => panic("there's no estimate: {gap}")
  }
}

pub fn interval_of(figure: Figure) -> Interval { figure.interval else panic("there's no interval") }

pub fn is_close(a: F64, b: F64) -> Bool { (a - b).abs() <= 1e-9 * max(1.0, b.abs()) }
