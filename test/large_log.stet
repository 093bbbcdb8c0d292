// Runs five million cases from a million customers through a replay, for each way of drawing.
import random
import rule_replay { Case, Drawn, Options, Replay, Row, RuleTable, Value }

const customers = 1_000_000
const visits_each = 5

fn proposal() -> RuleTable {
  RuleTable {
    rows: List.filled_by(4, row => Row {
      name: "{row}",
      when: [:below("cart", F64(row + 1))],
      action: "coupon",
    }),
    default_action: "coupon",
  }
}

// Three customers in ten buy on every visit, and a coupon makes no difference.
fn visit(customer: Int, is_given: Bool, edit rng: random.Rng) -> Case {
  Case {
    facts: Map.of_pairs([("cart", Value.number(F64(rng.below(5))))]),
    action: if is_given { "coupon" } else { "nothing" },
    reward: if customer % 10 < 3 { 1.0 } else { 0.0 },
    probabilities: Map.of_pairs([("coupon", 0.5), ("nothing", 0.5)]),
    customer: "customer {customer}",
  }
}

fn main() {
  for drawn in Drawn.all {
    options = Options { drawn, expected_cases: Int.max_value() }
    var replay = Replay.new(proposal(), options), rng = random.new(1)
    start = Clock.monotonic()
    for at in 0..customers * visits_each {
      customer = at % customers
      is_given = if drawn == :per_customer { customer / 10 % 2 == 0 } else { rng.chance(0.5) }
      replay.add(visit(customer, is_given, edit rng))
    }

    report = replay.report()
    took = Clock.monotonic() - start
    Console.print("{report}\nThat took {took}.")
    :complete(overall) = report.finding else panic("the estimate isn't complete")
    if report.customers != customers { panic("the customers are miscounted") }
    if not overall.reward.value.is_near(0.3, 0.002) { panic("the reward is wrong") }
    if not overall.warnings.is_empty() { panic("there's a warning") }
    projection = overall.projection else panic("there's no projection")
    if projection.gain.value != overall.gain.value * F64(Int.max_value()) {
      panic("the projected gain is wrong")
    }

    if took > 1m { panic("it should take seconds") }
  }
}
