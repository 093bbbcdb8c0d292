import rule_replay { Case, Figure, Interval, InvalidCase, Options, evaluate }
import ./helpers {
  coupons_for_all, estimate_in, interval_of, is_close, logged, offers, shoppers, zero_to_one,
}

fn reward_for(log: [Case], options: Options = Options {}) -> Figure {
  estimate_in(evaluate(offers(), log, options).finding).reward
}

// Half of the cases earn 1, and the others 0.
fn coin_tosses(cases: Size) -> List<Case> {
  List.filled_by(cases, i => logged("gold", 1.0, "coupon", F64(i % 2)))
}

test "with even weights, an interval is the textbook one, widened by one more case" {
  // The standard error is 0.5 / 10, and one more case would move the mean by about 0.5 / 100.
  // At 95%, that move counts 1.036 times, which is ln 20 less 1.96.
  half_width = 1.035768289 * 0.005 + 1.9599639845 * (0.05 * 0.05 + 0.005 * 0.005).sqrt()
  interval = interval_of(reward_for(coin_tosses(100)))
  expect is_close(interval.low, 0.5 - half_width) and is_close(interval.high, 0.5 + half_width)
}

test "more confidence takes a wider interval" {
  usual = interval_of(reward_for(coin_tosses(100)))
  surer = interval_of(reward_for(coin_tosses(100), Options { confidence: 0.99 }))
  expect surer.low < usual.low and usual.high < surer.high
}

test "a hundred cases with no sale don't show that there will never be one" {
  log = List.filled(100, logged("gold", 1.0, "coupon", 0.0))
  interval = interval_of(reward_for(log, zero_to_one))
  expect interval.low == 0.0 and interval.high.is_near(0.03, 0.001)  // The "rule of three".
}

// If 0.5% of shoppers bought, a thousand would all go by without a sale once in 150 logs.
test "a thousand don't rule out a rate of 0.5% with 99.9% confidence" {
  log = List.filled(1000, logged("gold", 1.0, "coupon", 0.0))
  expect interval_of(reward_for(log, Options { ..zero_to_one, confidence: 0.999 })).high > 0.005
}

test "one agreeing case could mean anything" {
  log = [logged("gold", 0.5, "coupon", 0.5), logged("gold", 0.5, "nothing", 0.5)]
  expect reward_for(log, zero_to_one).interval == Interval { low: 0.0, high: 1.0 }
}

test "with no reward_range, the cases that disagreed don't make that one look certain" {
  log = List.filled(99, logged("gold", 0.01, "nothing", 10.0))
    + [logged("gold", 0.01, "coupon", 10.01)]
  expect reward_for(log).interval is none
}

test "a fluke that outweighs every other case doesn't pin the interval to its own reward" {
  log = coin_tosses(100) + [logged("gold", 1e-6, "coupon", 0.9)]
  expect reward_for(log, zero_to_one).interval == Interval { low: 0.0, high: 1.0 }
  expect reward_for(log).interval is none
}

test "there's no interval if the log doesn't show how far rewards vary" {
  expect reward_for(List.filled(100, logged("gold", 1.0, "coupon", 0.0))).interval is none
  expect reward_for(coin_tosses(5)).interval is none
  expect reward_for(coin_tosses(6)).interval is not none
}

test "more confidence takes more cases to show the range" {
  expect reward_for(coin_tosses(7), Options { confidence: 0.99 }).interval is none
  expect reward_for(coin_tosses(8), Options { confidence: 0.99 }).interval is not none
}

test "unsupported cases don't make up the number" {
  expect reward_for(coin_tosses(5) + [logged("gold", 0.0, "nothing", 0.0)]).interval is none
}

test "nor do light ones, if one case has two elevenths of the weight, even under a cap" {
  log = coin_tosses(45)
  options = Options { weight_cap: each(none, some(1.0)) }
  expect reward_for(log + [logged("gold", 1.0 / 10.1, "coupon", 1.0)], options).interval is none
  expect reward_for(log + [logged("gold", 1.0 / 9.9, "coupon", 1.0)], options).interval is not none
}

test "a thin row has no interval from the log's range, but the others and the whole do" {
  report = evaluate(offers(), coin_tosses(100) + shoppers("blue", 5, 1.0, "coupon", 2))
  findings = [report.rows[0].finding, report.rows[1].finding, report.finding]
  expect findings.map(finding => estimate_in(finding).gain.interval is none) == [false, true, false]
}

test "many thin rows are enough for the whole, though none of them is enough for itself" {
  rows = each(2, 51, 100, 1000)
  log = List.filled_by(rows, row => shoppers("{row}", 5, 1.0, "coupon", 2)).flat_map(row => row)
  report = evaluate(coupons_for_all(rows), log)
  for row in report.rows[..rows] {
    own = estimate_in(row.finding)
    expect own.reward.interval is none and own.gain.interval is none
  }

  overall = estimate_in(report.finding)
  expect is_close(overall.reward.value, 0.4)
  expect overall.reward.interval is not none and overall.gain.interval is not none
  if rows == 100 {
    expect interval_of(overall.reward).low.is_near(0.356, 0.0005)
    expect interval_of(overall.reward).high.is_near(0.445, 0.0005)
  }
}

test "the report says what range the intervals assume, which is the whole log's" {
  log = coin_tosses(6) + [logged("gold", 0.0, "nothing", 7.0)]
  expect evaluate(offers(), log).reward_range == Interval { low: 0.0, high: 7.0 }
}

test "a reward outside the given range is refused" {
  log = [logged("gold", 0.5, "coupon", each(-0.5, 1.5))]
  expect evaluate(offers(), log, zero_to_one) fails InvalidCase {
    fault: :reward_out_of_range(_),
    ..,
  }
}

// One sale among the sixty who went without would have made the gain negative.
test "sixty cases with no sale don't show that the old rules' other action never makes one" {
  log = shoppers("gold", 240, 0.8, "coupon", 0) + shoppers("gold", 60, 0.8, "nothing", 0)
  gain = interval_of(estimate_in(evaluate(offers(), log, zero_to_one).finding).gain)
  expect gain.low.is_near(-3.0 / 300.0, 0.0002)  // The rule of three again.
}

test "nor do sixty sales show that it always does" {
  log = shoppers("gold", 240, 0.8, "coupon", 240) + shoppers("gold", 60, 0.8, "nothing", 60)
  gain = interval_of(estimate_in(evaluate(offers(), log, zero_to_one).finding).gain)
  expect gain.high.is_near(3.0 / 300.0, 0.0002)
}

test "but the gain allows for no other action if the old rules never had one" {
  log = shoppers("gold", 300, 1.0, "coupon", 0)
  expect interval_of(estimate_in(evaluate(offers(), log, zero_to_one).finding).gain).low == 0.0
}
