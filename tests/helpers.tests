// The tables, cases and ways of reading a report that the other tests share.
import random
import rule_replay {
  Case, Estimate, Figure, Finding, Interval, InvalidCase, Options, Projection, Replay, Report, Row,
  RuleTable, Value, Warning, evaluate,
}

pub const zero_to_one = Options { reward_range: Interval { low: 0.0, high: 1.0 } }

pub const zero_to_ten = Options { reward_range: Interval { low: 0.0, high: 10.0 } }

pub const drawn_once = Options { ..zero_to_one, drawn: :per_customer }

// Proposes a coupon for the tiers "gold" and "blue", and nothing for the rest.
pub fn offers() -> RuleTable {
  RuleTable {
    rows: [
      Row { name: "gold", when: [:equals("tier", "gold")], action: "coupon" },
      Row { name: "blue", when: [:equals("tier", "blue")], action: "coupon" },
    ],
    default_action: "nothing",
  }
}

// Proposes a coupon for everyone, with a row for each of the tiers "0", "1" and so on.
pub fn coupons_for_all(rows: Size) -> RuleTable {
  RuleTable {
    rows: List.filled_by(rows, row => Row {
      name: "{row}",
      when: [:equals("tier", "{row}")],
      action: "coupon",
    }),
    default_action: "coupon",
  }
}

// A case in which the old rules chose between "coupon" and "nothing".
pub fn logged(tier: Str, coupon_chance: F64, action: Str, reward: F64) -> Case {
  Case {
    facts: Map.of_pairs([("tier", Value.text(tier))]),
    action,
    reward,
    probabilities: Map.of_pairs([("coupon", coupon_chance), ("nothing", 1.0 - coupon_chance)]),
  }
}

pub fn named(customer: Str, case: Case) -> Case { Case { ..case, customer } }

pub fn without_names(log: [Case]) -> List<Case> { log.map(case => named("", case)) }

// Cases that all had the same chance of a coupon and got the same action. The first few earn 1.
pub fn shoppers(tier: Str, cases: Size, chance: F64, action: Str, sales: Size) -> List<Case> {
  List.filled_by(cases, i => logged(tier, chance, action, if i < sales { 1.0 } else { 0.0 }))
}

// As `shoppers`, but a sale earns 10.
pub fn buyers(tier: Str, cases: Size, chance: F64, action: Str, sales: Size) -> List<Case> {
  shoppers(tier, cases, chance, action, sales)
    .map(case => Case { ..case, reward: case.reward * 10.0 })
}

// A coupon for them all would earn 6, and gain 2.25.
pub fn guests() -> List<Case> {
  buyers("guest", 100, 0.25, "coupon", 60) + buyers("guest", 300, 0.25, "nothing", 90)
}

// A shopper buys with one probability if given a coupon, and with another if not.
pub data Kind { coupon_chance: F64, buys_with: F64, buys_without: F64 }

pub fn kind(coupon_chance: F64, buys_with: F64, buys_without: F64) -> Kind {
  Kind { coupon_chance, buys_with, buys_without }
}

// Draws what the old rules did for one such shopper, and what came of it.
pub fn Kind.visit(self, tier: Str, edit rng: random.Rng) -> Case {
  (action, buys) = if rng.chance(@coupon_chance) {
    ("coupon", @buys_with)
  } else {
    ("nothing", @buys_without)
  }

  logged(tier, @coupon_chance, action, if rng.chance(buys) { 1.0 } else { 0.0 })
}

// Replays a log as a caller would who carries on after each refusal.
pub fn skipping_refused(
  rules: RuleTable,
  log: [Case],
  options: Options,
) -> (Report, List<InvalidCase>) {
  var replay = Replay.new(rules, options), refusals = List<InvalidCase>()
  for case in log {
    replay.add(case) catch refusal { refusals.push(refusal) }
  }

  (replay.report(), refusals)
}

// Returns each row's finding, and then the whole's.
pub fn findings_in(report: Report) -> List<Finding> {
  report.rows.map(row => row.finding) + [report.finding]
}

// Returns those of the rows that have one, and then the whole's.
pub fn estimates_in(report: Report) -> List<Estimate> {
  findings_in(report).filter(finding => finding is not :no_evidence(_)).map(estimate_in)
}

pub fn estimate_in(finding: Finding) -> Estimate {
  match finding {
    :complete(estimate) | :partial(estimate) => estimate
    :no_evidence(gap) => panic("there's no estimate: {gap}")
  }
}

pub fn projection_in(finding: Finding) -> Projection {
  estimate_in(finding).projection else panic("there's no projection")
}

pub fn overall_for(rows: Size, log: [Case], options: Options = zero_to_one) -> Estimate {
  estimate_in(evaluate(coupons_for_all(rows), log, options).finding)
}

// The shrinkage that an estimate warns of.
pub fn shrinkage_in(estimate: Estimate) -> F64? {
  for warning in estimate.warnings {
    if warning is :gain_understated(shrinkage) { return shrinkage }
  }

  none
}

// The warnings that an estimate's weights don't add up.
pub fn doubts_in(estimate: Estimate) -> List<Warning> {
  estimate.warnings.filter(warning => warning is :weights_dont_add_up(_))
}

pub fn doubts_weights(estimate: Estimate) -> Bool { not doubts_in(estimate).is_empty() }

pub fn interval_of(figure: Figure) -> Interval { figure.interval else panic("there's no interval") }

pub fn holds(figure: Figure, truth: F64) -> Bool {
  interval_of(figure).low <= truth <= interval_of(figure).high
}

pub fn width_of(figure: Figure) -> F64 { interval_of(figure).high - interval_of(figure).low }

pub fn is_close(a: F64, b: F64) -> Bool { (a - b).abs() <= 1e-9 * max(1.0, b.abs()) }

// How far a number may be from one that's given to three places.
pub const three_places = 0.0005

pub fn expect_rounded(figure: Figure, value: F64, low: F64, high: F64, tolerance: F64) {
  expect figure.value.is_near(value, tolerance)
  expect interval_of(figure).low.is_near(low, tolerance)
  expect interval_of(figure).high.is_near(high, tolerance)
}

// The value is exact, and the interval's ends are given to three places.
pub fn expect_figure(figure: Figure, value: F64, low: F64, high: F64) {
  expect is_close(figure.value, value)
  expect_rounded(figure, value, low, high, three_places)
}
