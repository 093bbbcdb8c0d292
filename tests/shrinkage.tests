// A row is left out if no case in it agreed. In those that remain, the old rules did more like the
// table than they usually would, so the gain over them shrinks.
import rule_replay { Case, evaluate }
import ./helpers { coupons_for_all, estimate_in, logged, zero_to_one }

// Each shopper has a tier of their own. Coupons for all would gain 0.25.
fn two_thousand_shoppers() -> List<Case> {
  List.filled_by(2000, i => {
    (action, sales) = if i < 1000 { ("coupon", 700) } else { ("nothing", 200) }
    logged("{i}", 0.5, action, if i % 1000 < sales { 1.0 } else { 0.0 })
  })
}

test "with a row for each shopper, the gain is lost, and doesn't look sure" {
  overall =
    estimate_in(evaluate(coupons_for_all(2000), two_thousand_shoppers(), zero_to_one).finding)
  expect overall.gain.interval is none
  expect overall.warnings.size == 1
}
