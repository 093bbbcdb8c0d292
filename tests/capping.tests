import rule_replay { Capping, Case, Options, evaluate }
import ./helpers { estimate_in, interval_of, logged, offers }

// In the gold row, the weights are 2, 2, 4 and 32, and only the heaviest case earned anything.
fn log() -> List<Case> {
  [
    logged("gold", 0.5, "coupon", 0.0),
    logged("gold", 0.5, "coupon", 0.0),
    logged("gold", 0.25, "coupon", 0.0),
    logged("gold", 0.03125, "coupon", 30.0),
    logged("gold", 0.001, "nothing", 0.0),
    logged("blue", 0.5, "coupon", 1.0),
  ]
}

test "nothing is capped unless a cap is given" {
  report = evaluate(offers(), log())
  gold = estimate_in(report.rows[0].finding)
  expect report.weight_cap is none and gold.capping is none and gold.reward.value == 24.0
}

test "a cap is disclosed in the row that it changed, and overall" {
  report = evaluate(offers(), log(), Options { weight_cap: 4.0 })
  gold = estimate_in(report.rows[0].finding)
  expect gold.reward.value == 10.0
  expect gold.capping
    == Capping { cap: 4.0, cases: [3], removed_weight: 0.7, uncapped_reward: 24.0 }
  expect estimate_in(report.rows[1].finding).capping is none

  overall = estimate_in(report.finding).capping else panic("the cap isn't disclosed")
  expect overall.cases == [3]
  expect overall.uncapped_reward == estimate_in(evaluate(offers(), log()).finding).reward.value
}

test "a cap that no weight is over changes nothing, and is still on the report" {
  report = evaluate(offers(), log(), Options { weight_cap: 32.0 })
  expect report.weight_cap == 32.0
  expect report.finding == evaluate(offers(), log()).finding
}

// Half of the shoppers always earn 1 with a coupon, and the old rules seldom gave them one.
test "a cap can't make an interval narrower, however far it moves the estimate" {
  skewed = List.filled(2000, logged("gold", 1.0, "coupon", 0.0))
    + List.filled(200, logged("gold", 0.1, "coupon", 1.0))
    + List.filled(1800, logged("gold", 0.1, "nothing", 0.0))
  plain = estimate_in(evaluate(offers(), skewed).finding)
  capped = estimate_in(evaluate(offers(), skewed, Options { weight_cap: 1.0 }).finding)

  expect plain.reward.value == 0.5 and capped.reward.value == 1.0 / 11.0
  expect interval_of(capped.reward).low == capped.reward.value
  expect interval_of(capped.reward).high == interval_of(plain.reward).high
  expect interval_of(capped.gain).low == capped.gain.value
  expect interval_of(capped.gain).high == interval_of(plain.gain).high
  expect capped.warnings == []
}

// In an F64, 1 - 0.9 is just under 0.1, so its weight is just over 10.
test "a cap that barely cuts a case still removes some weight" {
  barely = List.filled(each(1..30), logged("gold", 0.3, "coupon", 0.0))
    + [logged("gold", 1.0 - 0.9, "coupon", 1.0), logged("blue", 0.7, "coupon", 1.0)]
  overall = estimate_in(evaluate(offers(), barely, Options { weight_cap: 10.0 }).finding)
  expect overall.capping is some(capping) and capping.removed_weight > 0.0
}
