// The overall estimate of a table that's cut into many rows.
import rule_replay { Case, Options, evaluate }
import ./helpers {
  coupons_for_all, estimate_in, holds, interval_of, is_close, shoppers, width_of, zero_to_one,
}

// A coupon sells to 0.8 of regulars, who always got one, and to 0.2 of newcomers, who seldom did.
fn stores_log() -> List<Case> {
  var log = List<Case>()
  for store in 0..400 {
    tried = if store % 4 == 0 { 1 } else { 0 }
    log += shoppers("{store}", 5, 1.0, "coupon", 4)
    log += shoppers("{store}", tried, 0.05, "coupon", if store % 20 == 0 { 1 } else { 0 })
    log += shoppers("{store}", 5 - tried, 0.05, "nothing", 2)
  }

  log
}

// The default always got a coupon. So did one case in ten of the hundred rows, and only they
// bought.
fn seldom_tried_log() -> List<Case> {
  var log = shoppers("other", 1000, 1.0, "coupon", 0)
  for row in 0..100 {
    tried = if row < 10 { 1 } else { 0 }
    log += shoppers("{row}", tried, 0.01, "coupon", tried)
    log += shoppers("{row}", 10 - tried, 0.01, "nothing", 0)
  }

  log
}

test "a default alone finds that coupons for all would lose money" {
  report = evaluate(coupons_for_all(0), stores_log(), zero_to_one)
  :complete(overall) = report.finding else panic("not complete")
  expect is_close(overall.reward.value, 0.5) and is_close(overall.logged_reward, 0.605)
  expect is_close(overall.gain.value, -0.105)
  expect interval_of(overall.reward).low.is_near(0.447, 0.0005)
  expect interval_of(overall.reward).high.is_near(0.553, 0.0005)
}

test "so does the same plan with a row for each store" {
  report = evaluate(coupons_for_all(400), stores_log(), zero_to_one)
  :complete(overall) = report.finding else panic("not complete")
  expect overall.cases == 4000 and is_close(overall.logged_reward, 0.605)
  expect overall.reward.value.is_near(0.5, 0.04) and holds(overall.reward, 0.5)
  expect overall.gain.value < 0.0 and holds(overall.gain, -0.105)

  for (store, reward) in [(0, 0.96), (1, 0.8), (4, 0.16)] {
    expect is_close(estimate_in(report.rows[store].finding).reward.value, reward)
  }
}

test "true probabilities aren't blamed for a small row's luck" {
  expect estimate_in(evaluate(coupons_for_all(400), stores_log()).finding).warnings == []
  expect estimate_in(evaluate(coupons_for_all(100), seldom_tried_log()).finding).warnings
    is [:gain_understated(_)]
}

test "cutting a table into rows doesn't add effective cases, or change what a cap does" {
  options = Options { ..zero_to_one, weight_cap: each(none, some(1.0), some(5.0)) }
  whole = estimate_in(evaluate(coupons_for_all(0), stores_log(), options).finding)
  divided = estimate_in(evaluate(coupons_for_all(400), stores_log(), options).finding)
  expect 0.8 <= divided.effective_cases / whole.effective_cases <= 1.0
  expect divided.reward.value.is_near(whole.reward.value, 0.02)
  expect divided.capping?.cases == whole.capping?.cases
  if divided.capping is some(capping) {
    expect capping.removed_weight.is_near(whole.capping?.removed_weight else 0.0, 0.03)
    expect capping.uncapped_reward
      == estimate_in(evaluate(coupons_for_all(400), stores_log()).finding).reward.value
  }
}

test "the rows that happened to be tried don't speak for those that weren't" {
  report = evaluate(coupons_for_all(100), seldom_tried_log(), zero_to_one)
  :partial(overall) = report.finding else panic("not partial")
  expect overall.cases == 1100 and report.rows_without_evidence().size == 90
  expect 0.08 <= overall.reward.value <= 0.10
}

test "a difference between two well-tried rows isn't taken for noise" {
  log = shoppers("0", 200, 0.1, "coupon", 180)
    + shoppers("0", 1800, 0.1, "nothing", 0)
    + shoppers("1", 200, 0.1, "coupon", 20)
    + shoppers("1", 1800, 0.1, "nothing", 0)
  overall = estimate_in(evaluate(coupons_for_all(2), log, zero_to_one).finding)
  expect is_close(overall.reward.value, 0.5) and width_of(overall.reward) <= 0.076
}

// Half of the shoppers were never tried, so coupons could sell to anything from 0.5 to 1 of them
// all.
test "a kind of case that no store tried leaves the interval wide, and is warned about" {
  var log = List<Case>()
  for store in 0..400 {
    log += shoppers("{store}", 5, 1.0, "coupon", 5) + shoppers("{store}", 5, 0.0001, "nothing", 0)
  }

  overall = estimate_in(evaluate(coupons_for_all(400), log, zero_to_one).finding)
  expect holds(overall.reward, 0.5) and holds(overall.gain, 0.0)
  expect overall.warnings == [:weights_dont_add_up(0.5)]
}
