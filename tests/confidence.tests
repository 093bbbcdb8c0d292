// Works out just how often intervals miss, at any confidence. A simulation would need too many logs
// to tell 99.9% from 99%, so this takes every number of sales, with its exact probability.
import rule_replay { Case, Estimate, Figure, Options, evaluate }
import ./helpers { estimate_in, holds, offers, shoppers, zero_to_one }

const cases = 120

// Returns the probability of each number of sales, from none to all.
fn chances_of_sales(rate: F64) -> List<F64> {
  var ways = 1.0, chances = List<F64>()
  for sales in 0..=cases {
    chances.push(ways * rate.pow(F64(sales)) * (1.0 - rate).pow(F64(cases - sales)))
    ways *= F64(cases - sales) / F64(sales + 1)
  }

  chances
}

// There's a figure for each number of sales. The intervals are approximate, so they may miss a
// tenth more often than they say, but at no rate of sales may they do worse.
fn expect_honest(figures: [Figure], confidence: F64, truth_at: fn(F64) -> F64) {
  for step in 1..500 {
    rate = F64(step) / 500.0
    var misses = 0.0
    for sales, chance in chances_of_sales(rate) {
      if not holds(figures[sales], truth_at(rate)) { misses += chance }
    }

    expect misses <= 1.1 * (1.0 - confidence)
  }
}

fn estimates_at(confidence: F64, log_with: fn(Size) -> List<Case>) -> List<Estimate> {
  options = Options { ..zero_to_one, confidence }
  List.filled_by(
    cases + 1,
    sales => estimate_in(evaluate(offers(), log_with(sales), options).finding),
  )
}

const confidences = [0.5, 0.8, 0.9, 0.95, 0.99, 0.999, 0.999999]

test "intervals hold what the proposed action earns as often as they say" {
  confidence = each(confidences)
  estimates = estimates_at(confidence, sales => {
    shoppers("gold", cases, 0.5, "coupon", sales) + shoppers("gold", cases, 0.5, "nothing", 0)
  })

  expect_honest(estimates.map(estimate => estimate.reward), confidence, rate => rate)
  expect_honest(estimates.map(estimate => estimate.gain), confidence, rate => rate / 2.0)
}

test "and the gain's hold what the old rules' other action earns" {
  confidence = each(confidences)
  estimates = estimates_at(confidence, sales => {
    shoppers("gold", cases, 0.5, "coupon", 0) + shoppers("gold", cases, 0.5, "nothing", sales)
  })

  expect_honest(estimates.map(estimate => estimate.gain), confidence, rate => -rate / 2.0)
}
