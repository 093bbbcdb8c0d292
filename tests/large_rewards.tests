// The weights may be even, and one reward still be most of an estimate.
import rule_replay { Case, evaluate }
import ./helpers { coupons_for_all, estimate_in, is_close, logged }

// Half of 2,000 shoppers got a coupon. Apart from the first, a hundred of those spent 20.
fn orders(first_chance: F64, first_reward: F64) -> List<Case> {
  [logged("any", first_chance, "coupon", first_reward)]
    + List.filled(100, logged("any", 0.5, "coupon", 20.0))
    + List.filled(899, logged("any", 0.5, "coupon", 0.0))
    + List.filled(1000, logged("any", 0.5, "nothing", 0.0))
}

test "an order that's nearly the whole estimate is warned about" {
  report = evaluate(coupons_for_all(0), orders(0.5, 50_000.0))
  estimate = estimate_in(each(report.finding, report.rows[0].finding))
  expect is_close(estimate.reward.value, 52.0)
  expect estimate.warnings.size == 1
}
