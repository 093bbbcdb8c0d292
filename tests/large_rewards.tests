// The weights may be even, and one reward still be most of an estimate.
import random
import rule_replay { Case, Finding, Options, evaluate }
import ./helpers { coupons_for_all, estimate_in, is_close, logged }

// Half of 2,000 shoppers got a coupon. Apart from the first, a hundred of those spent 20.
fn orders(first_chance: F64, first_reward: F64) -> List<Case> {
  [logged("any", first_chance, "coupon", first_reward)]
    + List.filled(100, logged("any", 0.5, "coupon", 20.0))
    + List.filled(899, logged("any", 0.5, "coupon", 0.0))
    + List.filled(1000, logged("any", 0.5, "nothing", 0.0))
}

test "an order that's nearly the whole estimate is warned about" {
  report = evaluate(coupons_for_all(0), orders(0.5, 50_000.0))
  estimate = estimate_in(each(report.finding, report.rows[0].finding))
  expect is_close(estimate.reward.value, 52.0)
  expect estimate.warnings.size == 1
}

// The rows have uneven sizes and weights, and the rewards have a long tail on both sides of 0.
fn draw_log(seed: Int) -> List<Case> {
  var rng = random.new(seed), log = List<Case>()
  for _ in 0..rng.below(30) {
    chance = [0.0, 0.05, 0.3, 0.9, 1.0][rng.below(5)]
    action = if rng.chance(chance.sqrt()) { "coupon" } else { "nothing" }
    reward = if rng.chance(0.3) { 0.0 } else { (rng.float() - 0.4) / (rng.float() + 0.01) }
    log.push(logged("{min(rng.below(4), rng.below(4))}", chance, action, reward))
  }

  log
}

// Returns each row's finding, and then the whole's.
fn findings_for(log: [Case], options: Options) -> List<Finding> {
  report = evaluate(coupons_for_all(3), log, options)
  report.rows.map(row => row.finding) + [report.finding]
}

// What a case puts into an estimate is measured here by letting it alone earn anything.
test "no case is over half of an estimate without a warning" (seed: Int) {
  log = draw_log(seed)
  options = Options { weight_cap: each(none, some(2.0)), min_effective_cases: each(0, 4) }
  alone = List.filled_by(log.size, earner => {
    changed = List.filled_by(log.size, at => Case {
      ..log[at],
      reward: if at == earner { log[at].reward } else { 0.0 },
    })

    findings_for(changed, options)
  })

  for line, finding in findings_for(log, options) {
    if finding is :no_evidence(_) { continue }
    sizes = alone.map(findings => estimate_in(findings[line]).reward.value.abs())
    largest = sizes.max() else panic("an estimate has cases")
    estimate = estimate_in(finding)
    is_thin = estimate.effective_cases.round() < F64(options.min_effective_cases)
    about_cases = estimate.warnings.filter(
      warning => warning is not :weights_dont_add_up(_) and warning is not :gain_understated(_)
    )
    expect about_cases.size == if is_thin or largest > sizes.sum() / 2.0 { 1 } else { 0 }
  }
}
