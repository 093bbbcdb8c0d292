// Draws many logs whose customers come back, and scores the intervals against the odds that the
// logs were drawn with.
import random
import rule_replay { Case, Estimate, evaluate }
import ./helpers { coupons_for_all, estimate_in, holds, logged, named, width_of, zero_to_one }

// How the overall estimates of many logs did.
data Score {
  logs: Int = 0,
  rewards_held: Int = 0,
  gains_held: Int = 0,
  weights_doubted: Int = 0,
  total_width: F64 = 0.0,
}

fn Score.add(edit self, estimate: Estimate, true_reward: F64, true_gain: F64) {
  @logs += 1
  @total_width += width_of(estimate.reward)
  if holds(estimate.reward, true_reward) { @rewards_held += 1 }
  if holds(estimate.gain, true_gain) { @gains_held += 1 }
  if estimate.warnings.any(warning => warning is :weights_dont_add_up(_)) { @weights_doubted += 1 }
}

fn Score.rate(self, count: Int) -> F64 { F64(count) / F64(@logs) }

fn visit(customer: Int, row: Int, chance: F64, is_given: Bool, is_sale: Bool) -> Case {
  action = if is_given { "coupon" } else { "nothing" }
  named("{customer}", logged("{row}", chance, action, if is_sale { 1.0 } else { 0.0 }))
}

// Some customers buy far more often than others, and a coupon makes no difference.
fn regulars(edit rng: random.Rng) -> List<Case> {
  var log = List<Case>()
  for customer in 0..300 {
    buys = 1.0 - rng.float().cbrt()
    for _ in 0..20 {
      log.push(visit(customer, rng.below(10), 0.3, rng.chance(0.3), rng.chance(buys)))
    }
  }

  log
}

test "an offer that does nothing seldom shows a gain or a loss, though customers come back" {
  set_time_limit(300s)
  var rng = random.new(1), score = Score {}
  for _ in 0..400 {
    report = evaluate(coupons_for_all(10), regulars(edit rng), zero_to_one)
    score.add(estimate_in(report.finding), 0.25, 0.0)
  }

  expect score.rate(score.rewards_held) >= 0.93 and score.rate(score.gains_held) >= 0.93
  expect score.rate(score.weights_doubted) <= 0.03
  expect score.total_width / F64(score.logs) <= 0.085
}
