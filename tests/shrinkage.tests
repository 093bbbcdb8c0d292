// A row is left out if no case in it agreed. In those that remain, the old rules did more like the
// table than they usually would, so the gain over them shrinks.
import random
import rule_replay { Case, evaluate }
import ./helpers { coupons_for_all, estimate_in, holds, kind, logged, zero_to_one }

// Each shopper has a tier of their own. Coupons for all would gain 0.25.
fn two_thousand_shoppers() -> List<Case> {
  List.filled_by(2000, i => {
    (action, sales) = if i < 1000 { ("coupon", 700) } else { ("nothing", 200) }
    logged("{i}", 0.5, action, if i % 1000 < sales { 1.0 } else { 0.0 })
  })
}

test "with a row for each shopper, the gain is lost, and doesn't look sure" {
  overall =
    estimate_in(evaluate(coupons_for_all(2000), two_thousand_shoppers(), zero_to_one).finding)
  expect overall.gain.interval is none
  expect overall.warnings.size == 1
}

test "however many rows are left out, a gain's interval holds what the plan really gains" {
  set_time_limit(120s)
  (cases_per_row, chance) = each((5, 0.1), (2, 0.5), (1, 0.9), (4, 0.5), (5, 0.5), (40, 0.1))
  shopper = each(kind(chance, 0.7, 0.2), kind(chance, 0.2, 0.7))
  true_gain = (1.0 - chance) * (shopper.buys_with - shopper.buys_without)
  rows = 2000 / max(5, cases_per_row)
  rules = coupons_for_all(rows)

  var rng = random.new(1), misses = 0
  for _ in 0..30 {
    var log = List<Case>()
    for i in 0..rows * cases_per_row { log.push(shopper.visit("{i % rows}", edit rng)) }
    gain = estimate_in(evaluate(rules, log, zero_to_one).finding).gain
    if gain.interval is not none and not holds(gain, true_gain) { misses += 1 }
  }

  expect misses <= 5  // At 95%, that's three standard deviations more than are expected.
}
