import rule_replay { Case, Drawn, Estimate, Options, evaluate }
import ./helpers {
  coupons_for_all, doubts_weights, estimate_in, is_close, logged, named, offers, overall_for,
}

fn overall(log: [Case], options: Options = Options {}) -> Estimate {
  estimate_in(evaluate(offers(), log, options).finding)
}

// Cases that all had the same chance of a coupon, of which the first few got one.
fn batch(tier: Str, cases: Size, chance: F64, coupons: Size) -> List<Case> {
  List.filled_by(
    cases,
    i => logged(tier, chance, if i < coupons { "coupon" } else { "nothing" }, 1.0),
  )
}

test "thirty equal cases are enough, and twenty-nine aren't" {
  expect overall(batch("gold", 300, 0.1, 30)).warnings == []
  expect overall(batch("gold", 290, 0.1, 29)).warnings is [:few_cases_dominate(0, _)]
  expect overall(batch("gold", 290, 0.1, 29), Options { min_effective_cases: 29 }).warnings == []
}

test "one unlikely case among many is named, with its share of the weight" {
  estimate = overall(batch("gold", 900, 1.0, 900) + batch("gold", 300, 1.0 / 300.0, 1))
  [:few_cases_dominate(position, share)] = estimate.warnings else panic("{estimate.warnings}")
  expect position == 900 and is_close(share, 0.25)
  expect is_close(estimate.effective_cases, 1200.0 * 1200.0 / (900.0 + 300.0 * 300.0))
}

test "a thin row is warned about, but not the whole table if the row is a small part of it" {
  report = evaluate(offers(), batch("gold", 1000, 0.5, 500) + batch("blue", 4, 0.5, 2))
  expect estimate_in(report.rows[1].finding).warnings is [:few_cases_dominate(1000, _)]
  expect estimate_in(report.rows[0].finding).warnings == []
  expect estimate_in(report.finding).warnings == []
}

test "the whole table is warned about if a large row rests on one case" {
  var log = batch("gold", 1000, 0.5, 500) + batch("blue", 1000, 0.001, 1)
  log[1000].reward = 0.0  // The others all earn 1, so the estimate falls short by this one's share.
  estimate = overall(log)
  [:few_cases_dominate(position, share)] = estimate.warnings else panic("{estimate.warnings}")
  expect position == 1000
    and share.is_near(0.5, 0.01)
    and is_close(share, 1.0 - estimate.reward.value)
}

test "even weights don't hide that half of a row was never tried" {
  estimate = overall(batch("gold", 500, 0.5, 250) + batch("gold", 500, 0.0001, 0))
  expect estimate.warnings == [:weights_dont_add_up(0.5)]
}

test "probabilities that don't fit what was done are warned about, and ordinary luck isn't" {
  expect overall(batch("gold", 1000, 0.25, 500)).warnings == [:weights_dont_add_up(1.0)]
  expect overall(batch("gold", 1000, 0.25, each(225, 275))).warnings == []
}

test "a row with too much weight doesn't excuse one with too little" {
  estimate = overall(batch("gold", 1000, 0.5, 750) + batch("blue", 1000, 0.5, 250))
  expect estimate.warnings == [:weights_dont_add_up(0.5)]
}

test "nor does it when there are many such rows" {
  var log = List<Case>()
  for row in 0..20 {
    log += batch("{row}", 200, 0.5, if row < 10 { 150 } else { 50 })
  }

  expect estimate_in(evaluate(coupons_for_all(20), log).finding).warnings
    == [:weights_dont_add_up(0.5)]
}

test "a large row that was half untried isn't excused by another's heavy weights" {
  log = batch("gold", 500, 0.5, 250) + batch("gold", 500, 0.0001, 0) + batch("blue", 1000, 0.01, 10)
  expect overall(log).warnings.has(:weights_dont_add_up(0.25))
}

test "a few cases dominate even if each has a row of its own" {
  var log = List<Case>()
  for row in 0..29 { log += batch("{row}", 10, 0.1, 1) }
  expect estimate_in(evaluate(coupons_for_all(29), log).finding).warnings
    is [:few_cases_dominate(0, _)]
}

test "old rules that tried just one case in ten in every row aren't doubted" {
  var log = List<Case>()
  for row in 0..200 { log += batch("{row}", 10, 0.1, 1) }
  expect estimate_in(evaluate(coupons_for_all(200), log).finding).warnings == []
}

fn is_doubted(log: [Case], rows: Size = 0, drawn: Drawn = :per_case) -> Bool {
  doubts_weights(overall_for(rows, log, Options { drawn }))
}

// Each coupon weighs 4, and adds 4 * 3 to the variance. So 294 of them are 176 cases off, where
// three standard deviations are 178.2, and 295 are 180 off, where they're 178.5.
test "weights are doubted from three standard deviations, in either direction" {
  doubted = [212, 213, 294, 295].map(coupons => is_doubted(batch("0", 1000, 0.25, coupons)))
  expect doubted == [true, false, false, true]
}

test "in a large log, they also have to be over 5% off" {
  doubted = [4740, 4760, 5240, 5260].map(coupons => is_doubted(batch("0", 10_000, 0.5, coupons)))
  expect doubted == [true, false, false, true]
}

test "a row is judged alone from a quarter of the cases, and below that shares the others' luck" {
  var log = batch("0", 125, 1.0, 125) + batch("0", 125, 0.0001, 0)
  for row in 1..=5 { log += batch("{row}", 150, 1.0 / 150.0, 1) }
  expect is_doubted(log, 6)
  expect not is_doubted(log + batch("1", 1, 1.0, 1), 6)
}

test "one fluke in a small row isn't blamed on the probabilities" {
  log = batch("0", 1000, 0.5, 500) + batch("1", 9, 1.0, 9) + batch("1", 1, 0.001, 1)
  expect not is_doubted(log, 2)
}

// A thousand customers come ten times each, and the first few always get a coupon.
fn regulars(rows: Size, coupons: Size) -> List<Case> {
  List.filled_by(10_000, at => {
    action = if at / 10 < coupons { "coupon" } else { "nothing" }
    named("{at / 10}", logged("{at % rows}", 0.25, action, 1.0))
  })
}

test "drawn once, those limits go by customers, whether they keep to one row or visit ten" {
  rows = each(1, 10)
  doubted = [212, 213, 294, 295].map(coupons => {
    is_doubted(regulars(rows, coupons), rows, :per_customer)
  })

  expect doubted == [true, false, false, true]
  expect is_doubted(regulars(rows, 294), rows, :per_case)
}

// 75 coupons are 90 cases off, which is just three standard deviations.
test "coming back doesn't break a tie at three standard deviations" {
  once = List.filled_by(210, at => {
    named("{at}", logged("0", 0.25, if at < 75 { "coupon" } else { "nothing" }, 1.0))
  })

  log = List.filled_by(210 * each(1..8), at => once[at % 210])
  expect not is_doubted(log, 0, :per_customer)
  expect is_doubted(log.filter(case => case.customer != "209"), 0, :per_customer)
}

// Each row has five customers who were sure of a coupon, and five who had one chance in ten. One of
// those got it in every other row.
test "drawn once, a small row's luck isn't blamed on it, however often its customers come" {
  visits = each(1, 50)
  log = List.filled_by(200 * visits, at => {
    customer = at % 200
    (chance, is_given) = if customer % 10 < 5 { (1.0, true) } else { (0.1, customer % 20 == 5) }
    named(
      "{customer}",
      logged("{customer / 10}", chance, if is_given { "coupon" } else { "nothing" }, 1.0),
    )
  })

  expect not is_doubted(log, 20, :per_customer)
}
