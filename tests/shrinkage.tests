// A row is left out if no case in it agreed. In those that remain, the old rules did more like the
// table than they usually would, so the gain over them shrinks.
import random
import rule_replay { Case, RuleTable, evaluate }
import ./helpers {
  coupons_for_all, expect_figure, holds, is_close, kind, logged, offers, overall_for, shoppers,
  zero_to_one,
}

// Each shopper has a tier of their own. Coupons for all would gain 0.25.
fn two_thousand_shoppers() -> List<Case> {
  List.filled_by(2000, i => {
    (action, sales) = if i < 1000 { ("coupon", 700) } else { ("nothing", 200) }
    logged("{i}", 0.5, action, if i % 1000 < sales { 1.0 } else { 0.0 })
  })
}

test "with a row for each shopper, the gain is lost, and doesn't look sure" {
  report = evaluate(coupons_for_all(2000), two_thousand_shoppers(), zero_to_one)
  :partial(overall) = report.finding else panic("not partial")
  expect overall.cases == 1000
  expect_figure(overall.reward, 0.7, 0.671, 0.729)
  expect is_close(overall.gain.value, 0.0) and overall.gain.interval is none
  expect overall.warnings == [:gain_understated(1.0)]

  text = "{report}"
  expect text.lines()[2002].words().list().join(" ")
    == "(overall) * 2000 1000 0 0.700 0.700 0.671 to 0.729 0.000 unknown"
  expect text.ends_with("""
    * (overall): The gain is understated, since leaving out untried rows shrinks it by 100.0%. Judge the plan with fewer rows.
    The intervals assume that rewards are from 0 to 1.
    """)
}

test "a default alone finds that gain" {
  report = evaluate(coupons_for_all(0), two_thousand_shoppers(), zero_to_one)
  :complete(overall) = report.finding else panic("not complete")
  expect_figure(overall.gain, 0.25, 0.227, 0.272)
  expect overall.warnings == []
}

// In each of the first stores, two shoppers got a coupon, and one of them bought.
fn hundred_stores(cases_each: Size, tried_stores: Size) -> List<Case> {
  var log = List<Case>()
  for store in 0..100 {
    coupons = if store < tried_stores { 2 } else { 0 }
    log += shoppers("{store}", coupons, 0.5, "coupon", 1)
    log += shoppers("{store}", cases_each - coupons, 0.5, "nothing", 0)
  }

  log
}

test "a gain that has shrunk by a fifteenth loses its interval" {
  report = evaluate(coupons_for_all(100), hundred_stores(4, 99), zero_to_one)
  :partial(overall) = report.finding else panic("not partial")
  expect overall.cases == 396
  expect is_close(overall.gain.value, 0.25) and overall.gain.interval is none
  expect overall.warnings is [:gain_understated(shrinkage)] and is_close(shrinkage, 1.0 / 15.0)
}

test "one that has shrunk by a thirty-first keeps it" {
  overall = overall_for(100, hundred_stores(5, 99))
  expect_figure(overall.gain, 0.3, 0.230, 0.370)
  expect overall.warnings == [:weights_dont_add_up(0.2)]  // Only two in five got a coupon.
}

test "so does one that has shrunk by just a twentieth, however that's rounded" {
  (lone, chance) = (each(1..8), each(0.1, 0.3, 0.5, 0.7))
  var log = shoppers("0", 1, chance, "nothing", 0) + shoppers("other", 1, 1.0, "coupon", 0)
  for row in 1..=lone { log.push(logged("{row}", chance, "coupon", 0.0)) }
  log += shoppers("other", 19 * lone, chance, "nothing", 0)
  expect overall_for(lone + 1, log).gain.interval is not none
  expect overall_for(lone + 1, log[..log.size - 1]).gain.interval is none
}

test "an untried row doesn't shrink the gain of one that was sure to be tried" {
  log = two_thousand_shoppers() + shoppers("gold", 500, 0.001, "nothing", 0)
  rules = RuleTable { ..offers(), default_action: "coupon" }
  :partial(overall) = evaluate(rules, log, zero_to_one).finding else panic("not partial")
  expect overall.cases == 2000 and overall.warnings == []
  expect_figure(overall.gain, 0.25, 0.227, 0.272)
}

test "a row that's empty or unsupported wasn't left out by luck, so it shrinks nothing" {
  log = hundred_stores(4, 100) + shoppers("100", each(0, 3), 0.0, "nothing", 0)
  overall = overall_for(101, log)
  expect overall.warnings == [] and overall.gain.interval is not none
}

test "nor is there a gain to shrink if the covered cases were all certain to agree" {
  log = shoppers("0", 1, 0.5, "nothing", 0) + shoppers("other", 100, 1.0, "coupon", 50)
  overall = overall_for(1, log)
  expect overall.warnings == [] and overall.gain.interval is not none
}

test "however many rows are left out, a gain's interval holds what the plan really gains" {
  set_time_limit(120s)
  (cases_per_row, chance) = each((5, 0.1), (2, 0.5), (1, 0.9), (4, 0.5), (5, 0.5), (40, 0.1))
  shopper = each(kind(chance, 0.7, 0.2), kind(chance, 0.2, 0.7))
  true_gain = (1.0 - chance) * (shopper.buys_with - shopper.buys_without)
  rows = 2000 / max(5, cases_per_row)

  var rng = random.new(1), misses = 0
  for _ in 0..30 {
    var log = List<Case>()
    for i in 0..rows * cases_per_row { log.push(shopper.visit("{i % rows}", edit rng)) }
    gain = overall_for(rows, log).gain
    if gain.interval is not none and not holds(gain, true_gain) { misses += 1 }
  }

  expect misses <= 5  // At 95%, that's three standard deviations more than are expected.
}
