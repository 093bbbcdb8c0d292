// Logs in which a customer can have several cases, with their answers worked out.
import rule_replay { Case, Drawn, Interval, Options, Report, evaluate }
import ./helpers {
  coupons_for_all, drawn_once, estimate_in, expect_figure, interval_of, is_close, logged, named,
  offers, overall_for, shrinkage_in, skipping_refused, width_of, without_names, zero_to_one,
}

// The first two are for the row, and the second of those earned too much to be accepted.
fn eight_cases() -> Report {
  options = Options { reward_range: Interval { low: 0.0, high: 100.0 }, weight_cap: 5.0 }
  log: List<Case> = [
    named("ann", logged("0", 0.5, "coupon", 10.0)),
    named("bob", logged("0", 0.5, "coupon", 500.0)),
    named("Ann", logged("other", 0.5, "coupon", 10.0)),
    named("ann", logged("other", 0.5, "nothing", 0.0)),
    named("", logged("other", 0.0, "nothing", 0.0)),
    named("", logged("other", 0.5, "nothing", 0.0)),
    named("ann", logged("other", 0.1, "coupon", 20.0)),
    named("ann", logged("other", 0.5, "coupon", 20.0)),
  ]

  skipping_refused(coupons_for_all(1), log, options).0
}

test "a customer counts once in each of their rows and once in the whole, unless they're refused" {
  report = eight_cases()
  expect report.refused_cases == [1]
  expect report.rows.map(row => row.customers) == [1, 4] and report.customers == 4
}

test "a row with no evidence still has its customers" {
  report = evaluate(offers(), [
    named("ann", logged("gold", 0.0, "nothing", 1.0)),
    named("ann", logged("gold", 0.5, "nothing", 1.0)),
    named("bob", logged("gold", 0.0, "nothing", 1.0)),
  ])

  expect report.rows.map(row => row.customers) == [2, 0, 0] and report.customers == 2
}

test "only an empty name is no name, and names aren't trimmed" {
  log = ["", "", " ", " ", "ann", "ann "].map(
    name => named(name, logged("gold", 0.5, "coupon", 1.0))
  )
  expect evaluate(offers(), log).customers == 5
}

test "a customer's share is the sum of their cases', and a cap still cuts single cases" {
  :partial(estimate) = eight_cases().rows[1].finding else panic("not partial")
  expect estimate.reward.value.is_near(17.778, 0.0005) and (estimate.capping?.cases else []) == [6]
  expect estimate.effective_cases.is_near(1.53, 0.005)
  expect estimate.warnings is [:few_cases_dominate(6, share)] and is_close(share, 7.0 / 9.0)
}

fn four_customers(visits: Size) -> List<Case> {
  four = [
    named("a", logged("0", 0.8, "coupon", 1.0)),
    named("b", logged("0", 0.2, "nothing", 0.0)),
    named("c", logged("other", 0.2, "coupon", 0.0)),
    named("d", logged("other", 0.8, "coupon", 1.0)),
  ]

  List.filled_by(4 * visits, at => four[at % 4])
}

test "drawn for each case, names leave the reward alone, and show how few customers it rests on" {
  estimate = overall_for(1, four_customers(5))
  expect estimate.reward.value.is_near(0.535, 0.0005)
  expect estimate.reward.value == overall_for(1, without_names(four_customers(5))).reward.value
  expect estimate.effective_cases.is_near(2.40, 0.005)
  expect estimate.warnings is [:few_cases_dominate(2, share)] and share.is_near(0.465, 0.0005)
}

test "drawn once, five visits from each of four customers say what one from each does" {
  estimate = overall_for(1, four_customers(each(1, 5)), drawn_once)
  expect estimate.reward.value.is_near(0.415, 0.0005)
  expect is_close(
    estimate.reward.value,
    overall_for(1, without_names(four_customers(1))).reward.value,
  )
  expect estimate.effective_cases.is_near(2.17, 0.005)
  expect estimate.warnings is [:few_cases_dominate(2, share)] and share.is_near(0.585, 0.0005)
}

fn half_from_ann() -> List<Case> {
  List.filled_by(200, at => {
    named(if at < 100 { "" } else { "ann" }, logged("any", 1.0, "coupon", F64(at % 2)))
  })
}

test "a customer who is half of the log dominates it, and can't bear out its range" {
  report = evaluate(coupons_for_all(0), half_from_ann(), Options { drawn: each(Drawn.all) })
  estimate = estimate_in(each(report.finding, report.rows[0].finding))
  expect report.customers == 101 and is_close(estimate.reward.value, 0.5)
  expect estimate.reward.interval is none and estimate.gain.interval is none
  expect estimate.effective_cases.is_near(3.96, 0.005)
  expect estimate.warnings is [:few_cases_dominate(100, share)] and is_close(share, 0.5)
  expect estimate.dominant_customer == "ann"
  expect "{report}".count(`Customer "ann" (case 100) has 50.0% of the weight.`) == 2

  unnamed = overall_for(0, without_names(half_from_ann()), Options {})
  expect_figure(unnamed.reward, 0.5, 0.428, 0.572)
  expect unnamed.warnings == []
}

// Ann placed three large orders. The last two were for 1,000.
fn three_large_orders(first_order: F64) -> List<Case> {
  List.filled_by(2000, at => match at {
    7 => named("ann", logged("any", 0.5, "coupon", first_order))
    8 | 9 => named("ann", logged("any", 0.5, "coupon", 1000.0))
    100..=199 => logged("any", 0.5, "coupon", 20.0)
    else => logged("any", 0.5, if at < 1000 { "coupon" } else { "nothing" }, 0.0)
  })
}

test "one customer's rewards can dominate, though none of them would alone" {
  log = three_large_orders(1000.0)
  report = evaluate(coupons_for_all(0), log)
  estimate = estimate_in(each(report.finding, report.rows[0].finding))
  expect is_close(estimate.reward.value, 5.0)
  expect estimate.warnings is [:one_reward_dominates(7, part)] and is_close(part, 0.6)
  expect "{report}".count(`Customer "ann" (case 7) has 60.0% of the weighted rewards.`) == 2
  expect overall_for(0, without_names(log), Options {}).warnings == []
}

test "a customer's refund doesn't cancel their orders" {
  warnings = overall_for(0, three_large_orders(-1000.0), Options {}).warnings
  expect warnings is [:one_reward_dominates(7, part)] and is_close(part, 0.6)
}

test "a warning gives the customer's earliest case that agreed, among the estimate's own rows" {
  report = evaluate(coupons_for_all(2), [
    named("ann", logged("0", 0.5, "nothing", 0.0)),
    named("ann", logged("1", 0.5, "coupon", 1.0)),
    named("bob", logged("0", 1.0, "coupon", 1.0)),
    named("ann", logged("0", 0.5, "coupon", 1.0)),
    named("ann", logged("0", 0.1, "coupon", 1.0)),
  ])

  expect estimate_in(report.rows[0].finding).warnings is [:few_cases_dominate(3, _), ..]
  expect estimate_in(report.finding).warnings is [:few_cases_dominate(1, _), ..]
}

test "a hundred customers with no sale get the rule of three, however often they came" {
  visits = each(1, 50)
  log = List.filled_by(100 * visits, at => named("{at % 100}", logged("any", 1.0, "coupon", 0.0)))
  expect interval_of(overall_for(0, log).reward).high.is_near(0.03, 0.001)
}

test "the gain allows for a whole customer of the old rules' other action" {
  log = List.filled_by(3000, at => {
    named("{at % 300}", logged("any", 0.8, if at % 300 < 240 { "coupon" } else { "nothing" }, 0.0))
  })

  expect interval_of(overall_for(0, log).gain).low.is_near(-3.0 / 300.0, 0.0002)
}

test "three customers could mean anything, however many cases and rows they're spread over" {
  (rows, reward) = (each(1, 10, 1000), each(0.0, 0.5, 1.0))
  log = List.filled_by(3000, at => named("{at % 3}", logged("{at % rows}", 1.0, "coupon", reward)))
  estimate = overall_for(rows, log, each(zero_to_one, drawn_once))
  expect width_of(estimate.reward) >= 0.99 and width_of(estimate.gain) >= 0.99
  expect estimate.warnings is [:few_cases_dominate(_, share)] and is_close(share, 1.0 / 3.0)
}

// Each of 200 customers came ten times, and has a tier of their own. Half always got a coupon.
fn ten_visits_each() -> List<Case> {
  List.filled_by(2000, at => {
    customer = at % 200
    (action, buyers) = if customer < 100 { ("coupon", 70) } else { ("nothing", 20) }
    reward = if customer % 100 < buyers { 1.0 } else { 0.0 }
    named("{customer}", logged("{customer}", 0.5, action, reward))
  })
}

test "two thousand cases from two hundred customers are the evidence of two hundred" {
  report = evaluate(coupons_for_all(0), ten_visits_each(), drawn_once)
  :complete(estimate) = report.finding else panic("not complete")
  expect estimate.cases == 2000 and report.customers == 200
  expect is_close(estimate.effective_cases, 100.0) and estimate.warnings == []
  expect_figure(estimate.reward, 0.7, 0.602, 0.793)
  expect_figure(estimate.gain, 0.25, 0.172, 0.323)

  unnamed = overall_for(0, without_names(ten_visits_each()), drawn_once)
  expect_figure(unnamed.reward, 0.7, 0.671, 0.729)
  expect is_close(unnamed.effective_cases, 1000.0)
}

test "with a row for each customer, the gain is lost if actions were drawn once" {
  report = evaluate(coupons_for_all(200), ten_visits_each(), drawn_once)
  :partial(estimate) = report.finding else panic("not partial")
  expect estimate.cases == 1000
  expect_figure(estimate.reward, 0.7, 0.602, 0.793)
  expect is_close(estimate.gain.value, 0.0) and estimate.gain.interval is none
  expect estimate.warnings == [:gain_understated(1.0)]
}

test "if they're said to be drawn for each case, it's the weights that are doubted" {
  estimate = overall_for(200, ten_visits_each())
  expect estimate.gain.interval is not none
  expect estimate.warnings is [:weights_dont_add_up(mismatch)] and mismatch.is_near(0.998, 0.0005)
}

test "a customer counts at their highest chance in a row, and may go against the option" {
  log = [
    named("ann", logged("0", 0.2, "coupon", 1.0)),
    named("ann", logged("0", 0.5, "nothing", 0.0)),
    named("bob", logged("0", 0.4, "nothing", 0.0)),
    named("ann", logged("1", 0.9, "nothing", 0.0)),
  ]

  // Some case in the first row would agree with a chance of 1 - 0.5 * 0.6.
  shrinkage = shrinkage_in(overall_for(2, log, drawn_once)) else panic("no warning")
  expect is_close(shrinkage, 1.0 - (3.0 - 1.1 / 0.7) / (3.0 - 1.1))
}

// Each customer has nine coin tosses, and one case that had next to no chance.
test "long shots leave room for what they might earn, and not for their customers' other cases" {
  log = List.filled_by(4000, at => {
    (customer, is_long_shot) = (at / 10, at % 10 == 0)
    action = if is_long_shot or customer % 2 == 0 { "nothing" } else { "coupon" }
    named("{customer}", logged("any", if is_long_shot { 1e-9 } else { 0.5 }, action, 0.0))
  })

  expect 0.1 <= interval_of(overall_for(0, log, drawn_once).reward).high <= 0.4
}
