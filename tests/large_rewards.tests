// The weights may be even, and one reward still be most of an estimate.
import random
import rule_replay { Case, Estimate, Finding, Options, evaluate }
import ./helpers { coupons_for_all, estimate_in, findings_in, is_close, logged }

// Half of 2,000 shoppers got a coupon. Apart from the first, a hundred of those spent 20.
fn orders(first_chance: F64, first_reward: F64) -> List<Case> {
  [logged("any", first_chance, "coupon", first_reward)]
    + List.filled(100, logged("any", 0.5, "coupon", 20.0))
    + List.filled(899, logged("any", 0.5, "coupon", 0.0))
    + List.filled(1000, logged("any", 0.5, "nothing", 0.0))
}

// Returns the estimate of the default, or of the whole.
fn either_estimate(log: [Case], options: Options = Options {}) -> Estimate {
  report = evaluate(coupons_for_all(0), log, options)
  estimate_in(each(report.finding, report.rows[0].finding))
}

test "an order that's nearly the whole estimate is warned about" {
  log = orders(0.5, 50_000.0)
  estimate = either_estimate(log)
  expect is_close(estimate.reward.value, 52.0)
  expect estimate.warnings is [:one_reward_dominates(0, part)] and part.is_near(0.962, 0.0005)

  text = "{evaluate(coupons_for_all(0), log)}"
  for name in ["(default)", "(overall)"] {
    expect text.contains(
      "* {name}: One reward dominates. Case 0 has 96.2% of the weighted rewards.\n"
    )
  }
}

test "so is a loss that's just over half of it" {
  warnings = either_estimate(orders(0.5, -2100.0)).warnings
  expect warnings is [:one_reward_dominates(0, part)] and part.is_near(0.512, 0.0005)
}

test "half of it or less isn't, however that's rounded" {
  (chance, reward) = each((0.5, 1900.0), (0.5, 2000.0), (0.5, -2000.0), (0.1, 400.0), (0.3, 1200.0))
  expect either_estimate(orders(chance, reward)).warnings == []
}

test "a reward counts for its weight, after any cap" {
  log = orders(0.1, 1000.0)
  expect either_estimate(log).warnings is [:one_reward_dominates(0, part)]
    and part.is_near(0.714, 0.0005)

  capped = either_estimate(log, Options { weight_cap: 2.0 })
  expect capped.warnings == [] and (capped.capping?.cases else []) == [0]
}

test "no reward dominates if there are none" {
  expect either_estimate(List.filled(100, logged("any", 1.0, "coupon", 0.0))).warnings == []
}

// The rows have uneven sizes and weights, and the rewards have a long tail on both sides of 0.
fn draw_long_tailed_log(seed: Int) -> List<Case> {
  var rng = random.new(seed), log = List<Case>()
  for _ in 0..rng.below(30) {
    chance = [0.0, 0.05, 0.3, 0.9, 1.0][rng.below(5)]
    action = if rng.chance(chance.sqrt()) { "coupon" } else { "nothing" }
    reward = if rng.chance(0.3) { 0.0 } else { (rng.float() - 0.4) / (rng.float() + 0.01) }
    log.push(logged("{min(rng.below(4), rng.below(4))}", chance, action, reward))
  }

  log
}

fn findings_for(log: [Case], options: Options) -> List<Finding> {
  findings_in(evaluate(coupons_for_all(3), log, options))
}

fn dominant_in(estimate: Estimate) -> (Size, F64)? {
  for warning in estimate.warnings {
    if warning is :one_reward_dominates(position, part) { return (position, part) }
  }

  none
}

// A half rounds up, and so does a count that's within about 1e-9 of being one.
fn nearest_whole(count: F64) -> F64 { (count + count * 2.0.powi(-30)).round() }

// What a case puts into an estimate is measured here by letting it alone earn anything.
test "a case is named just if it's over half of an estimate that isn't already called thin" (
  seed: Int,
) {
  log = draw_long_tailed_log(seed)
  options = Options { weight_cap: each(none, some(2.0)), min_effective_cases: each(0, 4) }
  alone = List.filled_by(log.size, earner => {
    changed = List.filled_by(log.size, at => Case {
      ..log[at],
      reward: if at == earner { log[at].reward } else { 0.0 },
    })

    findings_for(changed, options)
  })

  for line, finding in findings_for(log, options) {
    if finding is :no_evidence(_) { continue }
    sizes = alone.map(findings => estimate_in(findings[line]).reward.value.abs())
    largest = sizes.max() else panic("an estimate has cases")
    estimate = estimate_in(finding)
    is_thin = nearest_whole(estimate.effective_cases) < F64(options.min_effective_cases)
    expected = if is_thin or not (largest > sizes.sum() / 2.0) { none } else { sizes.find(largest) }
    expect dominant_in(estimate)?.0 == expected
    if dominant_in(estimate) is some((_, part)) { expect is_close(part, largest / sizes.sum()) }
  }
}
