import rule_replay { Case, evaluate }
import ./helpers { estimate_in, is_close, logged, offers }

// The weights are 2 and 4, so the estimate is (2 * 10 + 4 * 4) / 6 = 6. The plain mean is 4.
fn gold_cases() -> List<Case> {
  [
    logged("gold", 0.5, "coupon", 10.0),
    logged("gold", 0.25, "coupon", 4.0),
    logged("gold", 0.5, "nothing", 2.0),
    logged("gold", 0.25, "nothing", 0.0),
  ]
}

test "a row's estimate is the mean of the cases that agree, weighted by how unlikely each was" {
  :complete(gold) = evaluate(offers(), gold_cases()).rows[0].finding else panic("not complete")
  expect gold.cases == 4
  expect gold.reward.value == 6.0 and gold.logged_reward == 4.0 and gold.gain.value == 2.0
}

test "overall, each well-tried row counts for about its number of cases" {
  var log = List<Case>()
  for _ in 0..100 { log += gold_cases() + [logged("red", 0.0, "nothing", 1.0)] }
  :complete(overall) = evaluate(offers(), log).finding else panic("not complete")
  expect overall.cases == 500
  expect overall.reward.value.is_near((4.0 * 6.0 + 1.0) / 5.0, 0.005)
  expect is_close(overall.logged_reward, 17.0 / 5.0)
}

test "an unsupported case makes an estimate partial, and is on neither side of the comparison" {
  report = evaluate(offers(), gold_cases() + [logged("gold", 0.0, "nothing", 1000.0)])
  :partial(estimate) = each(report.finding, report.rows[0].finding) else panic("not partial")
  expect estimate.cases == 4
  expect estimate.reward.value == 6.0 and estimate.logged_reward == 4.0
}

test "a row with no evidence is named, says why, and borrows nothing from the other rows" {
  log = gold_cases() + [logged("blue", 0.5, "nothing", 50.0), logged("red", 1.0, "coupon", 70.0)]
  report = evaluate(offers(), log)
  expect report.rows[1].finding == :no_evidence(:never_tried)
  expect report.rows[2].finding == :no_evidence(:unsupported)
  expect report.rows_without_evidence().map(row => row.name) == ["blue", "(default)"]

  :partial(overall) = report.finding else panic("not partial")
  expect overall.cases == 4 and overall.reward.value == 6.0 and overall.logged_reward == 4.0
}

test "an empty log is no evidence for anything" {
  report = evaluate(offers(), [])
  expect report.finding == :no_evidence(:no_cases)
  expect report.rows.all(row => row.finding == :no_evidence(:no_cases))
}

test "a table that does what the old rules always did gains exactly nothing" {
  log = [
    logged("gold", 1.0, "coupon", 0.1),
    logged("gold", 1.0, "coupon", 0.7),
    logged("red", 0.0, "nothing", 0.3),
  ]

  expect estimate_in(evaluate(offers(), log).finding).gain.value == 0.0
}

// Keen shoppers spend 10 and idle ones 0, and a coupon costs 1. The old rules gave coupons mostly
// to the keen, so the shoppers who got one spent 8 on average, against 5 - 0.5 for everyone.
test "a coupon isn't credited with the keenness of those who were given it" {
  log = List.filled(9, logged("gold", 0.9, "coupon", 9.0))
    + List.filled(1, logged("gold", 0.9, "nothing", 10.0))
    + List.filled(1, logged("gold", 0.1, "coupon", -1.0))
    + List.filled(9, logged("gold", 0.1, "nothing", 0.0))

  estimate = estimate_in(evaluate(offers(), log).finding)
  expect is_close(estimate.reward.value, 4.0) and is_close(estimate.gain.value, -0.5)
}
