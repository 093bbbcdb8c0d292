// A shop asks whether new rules for its offers would earn more for each visit.
//
// The log is made up here, so that the demo needs no file. To use your own, build a Case from each
// of its records as `logged_visit` does.
import random
import rule_replay { Case, Options, Replay, Row, RuleTable, Value }

const visits = 20_000

fn proposal() -> RuleTable {
  RuleTable {
    rows: [
      Row { name: "staff", when: [:equals("tier", "staff")], action: "coupon" },
      Row { name: "big cart", when: [:at_least("cart", 80.0)], action: "shipping" },
      Row { name: "member", when: [:one_of("tier", ["gold", "silver"])], action: "nothing" },
      Row { name: "tiny cart", when: [:below("cart", 12.0)], action: "shipping" },
    ],
    default_action: "coupon",
  }
}

// The old rules, which sometimes tried an offer at random.
fn old_chances(tier: Str, cart: F64) -> [(Text, F64); 3] {
  if tier == "staff" {
    return [("nothing", 1.0), ("coupon", 0.0), ("shipping", 0.0)]
  }

  if cart < 12.0 {
    return [("nothing", 0.78), ("coupon", 0.2), ("shipping", 0.02)]
  }

  if tier == "guest" {
    return [("nothing", 0.6), ("coupon", 0.2), ("shipping", 0.2)]
  }

  [("nothing", 0.2), ("coupon", 0.6), ("shipping", 0.2)]
}

// What the log is there to find out: guests like coupons, and big spenders like free shipping.
fn chance_of_sale(tier: Str, cart: F64, action: Str) -> F64 {
  if action == "shipping" and cart >= 80.0 { return 0.6 }
  if tier != "guest" { return 0.5 }
  if action == "coupon" { 0.45 } else { 0.25 }
}

table cost_of(action: Str) -> F64 {
  "coupon"   => 3.0
  "shipping" => 5.0
  else       => 0.0
}

fn logged_visit(edit rng: random.Rng) -> Case {
  tier = match rng.below(100) {
    0 => "staff"
    1..=10 => "gold"
    11..=30 => "silver"
    else => "guest"
  }

  cart = F64(rng.between(10, 100))
  chances = old_chances(tier, cart)
  pick = rng.weighted(chances.map(pair => pair.1)) else panic("some action has a chance")
  action = chances[pick].0
  has_bought = rng.chance(chance_of_sale(tier, cart, action))
  Case {
    facts: Map.of_pairs([("tier", Value.text(tier)), ("cart", Value.number(cart))]),
    action,
    reward: if has_bought { cart / 2.0 - cost_of(action) } else { 0.0 },
    probabilities: Map.of_pairs(chances),
  }
}

fn main() {
  var replay = Replay.new(proposal(), Options { weight_cap: 20.0 }), rng = random.new(2027)
  for _ in 0..visits { replay.add(logged_visit(edit rng)) }

  report = replay.report()
  Console.print("{report}\n")
  match report.finding {
    :complete(estimate) | :partial(estimate) => {
      is_better = estimate.gain.interval is some(gain) and gain.low > 0.0
      verdict = if is_better { "would have earned more" } else { "aren't shown to be better" }
      Console.print("On {estimate.cases} of {report.counts.cases} visits, the new rules {verdict}.")
    }
    :no_evidence(_) => Console.print("The log says nothing about the new rules.")
  }

  for row in report.rows_without_evidence() {
    Console.print(
      "To judge the row \"{row.name}\", first try \"{row.action}\" on some of its visits."
    )
  }
}
