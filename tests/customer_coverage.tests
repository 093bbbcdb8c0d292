// Draws many logs whose customers come back, and scores the intervals against the odds that the
// logs were drawn with.
import random
import rule_replay { Case, Drawn, Estimate, Options, evaluate }
import ./helpers {
  coupons_for_all, drawn_once, estimate_in, holds, kind, logged, named, width_of, zero_to_one,
}

// How the overall estimates of many logs did.
data Score {
  logs: Int = 0,
  rewards_held: Int = 0,
  gains_held: Int = 0,
  weights_doubted: Int = 0,
  total_width: F64 = 0.0,
}

fn Score.add(edit self, estimate: Estimate, true_reward: F64, true_gain: F64) {
  @logs += 1
  @total_width += width_of(estimate.reward)
  if holds(estimate.reward, true_reward) { @rewards_held += 1 }
  if holds(estimate.gain, true_gain) { @gains_held += 1 }
  if estimate.warnings.any(warning => warning is :weights_dont_add_up(_)) { @weights_doubted += 1 }
}

fn Score.rate(self, count: Int) -> F64 { F64(count) / F64(@logs) }

fn visit(customer: Int, row: Int, chance: F64, is_given: Bool, is_sale: Bool) -> Case {
  action = if is_given { "coupon" } else { "nothing" }
  named("{customer}", logged("{row}", chance, action, if is_sale { 1.0 } else { 0.0 }))
}

// Some customers buy far more often than others, and a coupon makes no difference.
fn regulars(drawn: Drawn, edit rng: random.Rng) -> List<Case> {
  var log = List<Case>()
  for customer in 0..300 {
    (buys, is_kept_on_coupons) = (1.0 - rng.float().cbrt(), rng.chance(0.3))
    for _ in 0..20 {
      is_given = if drawn == :per_customer { is_kept_on_coupons } else { rng.chance(0.3) }
      log.push(visit(customer, rng.below(10), 0.3, is_given, rng.chance(buys)))
    }
  }

  log
}

test "an offer that does nothing seldom shows a gain or a loss, though customers come back" {
  set_time_limit(300s)
  (drawn, widest) = each((Drawn.per_case, 0.085), (Drawn.per_customer, 0.12))
  var rng = random.new(1), score = Score {}
  for _ in 0..400 {
    report =
      evaluate(coupons_for_all(10), regulars(drawn, edit rng), Options { ..zero_to_one, drawn })
    score.add(estimate_in(report.finding), 0.25, 0.0)
  }

  expect score.rate(score.rewards_held) >= 0.93 and score.rate(score.gains_held) >= 0.93
  expect score.rate(score.weights_doubted) <= 0.03
  expect score.total_width / F64(score.logs) <= widest
}

// Each row has ten customers of five cases. A coupon for all would earn 0.4, and gain -0.0875.
fn thin_rows(edit rng: random.Rng) -> List<Case> {
  var log = List<Case>()
  for customer in 0..2000 {
    shopper = if rng.chance(0.5) { kind(0.95, 0.6, 0.3) } else { kind(0.05, 0.2, 0.4) }
    is_given = rng.chance(shopper.coupon_chance)
    buys = if is_given { shopper.buys_with } else { shopper.buys_without }
    for _ in 0..5 {
      log.push(visit(customer, customer / 10, shopper.coupon_chance, is_given, rng.chance(buys)))
    }
  }

  log
}

test "drawn once, thin rows don't make the overall estimate lean" {
  set_time_limit(300s)
  var rng = random.new(1), score = Score {}, total = 0.0
  for _ in 0..200 {
    estimate = estimate_in(evaluate(coupons_for_all(200), thin_rows(edit rng), drawn_once).finding)
    score.add(estimate, 0.4, -0.0875)
    total += estimate.reward.value
  }

  expect (total / F64(score.logs)).is_near(0.4, 0.02)
  expect score.rate(score.rewards_held) >= 0.93 and score.rate(score.gains_held) >= 0.93
}
