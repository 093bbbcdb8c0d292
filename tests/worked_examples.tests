// Small logs whose answers were worked out in full. Each brings several rules together.
import rule_replay { Case, CaseFault, Options, Replay, Row, evaluate }
import ./helpers {
  coupons_for_all, estimate_in, expect_figure, guests, is_close, logged, named, skipping_refused,
  zero_to_ten,
}

test "customers, refusals, a cap and a projection are all printed in their places" {
  options = Options { ..zero_to_ten, weight_cap: 2.0, expected_cases: 1000 }
  var replay = Replay.new(coupons_for_all(0), options)
  for at, case in guests() { replay.add(named("{at / 2}", case)) }
  for at in 400..500 {
    expect replay.add(named("{at / 2}", logged("guest", 0.25, "coupon", 11.0))) fails _
  }

  expect "{replay.report()}" == """
    Row          Action  Cases  Customers  Agreed  Unsupported  Logged  Estimate  95% interval  Gain  95% interval  Projected gain  95% interval
    (default) *  coupon    400        200     100            0     3.8       6.0    4.5 to 7.4   2.3    0.9 to 3.5            1800   745 to 2812
    (overall) *            400        200     100            0     3.8       6.0    4.5 to 7.4   2.3    0.9 to 3.5            1800   745 to 2812

    * (default): The cap cut 100 cases, and 50.0% of the weight. Uncapped, the estimate is 6.0.
    * (overall): Covers only 400 of 500 cases, leaving out 100 refused.
    * (overall): The cap cut 100 cases, and 50.0% of the weight. Uncapped, the estimate is 6.0.
    The estimates assume that actions were drawn afresh for each case.
    The counts leave out 100 refused cases.
    Weights are capped at 2, except in the intervals.
    1,000 cases are expected, in the same mix as those offered, including the refused ones. A projected gain is only for the part that its estimate covers.
    The intervals assume that rewards are from 0 to 10.
    """
}

test "a report partway through a log leaves the next one as if the log had been given whole" {
  log = guests()
  var replay = Replay.new(coupons_for_all(0), zero_to_ten)
  for case in log[..100] { replay.add(case) }
  early = estimate_in(replay.report().finding)
  expect is_close(early.reward.value, 6.0) and early.warnings == [:weights_dont_add_up(3.0)]
  expect_figure(early.gain, 0.0, -0.180, 0.180)

  for case in log[100..] { replay.add(case) }
  late = estimate_in(replay.report().finding)
  expect_figure(late.gain, 2.25, 1.351, 3.123)
  expect late.warnings == [] and replay.report() == evaluate(coupons_for_all(0), log, zero_to_ten)
}

test "if customers tie, a warning names the one whose row comes first" {
  log = [
    named("ann", logged("other", 0.5, "coupon", 10.0)),
    named("ann", logged("other", 0.5, "nothing", 0.0)),
    named("bob", logged("0", 0.5, "coupon", 0.0)),
    named("bob", logged("0", 0.5, "nothing", 0.0)),
  ]

  report = evaluate(coupons_for_all(1), log, zero_to_ten)
  overall = estimate_in(report.finding)
  expect is_close(overall.reward.value, 5.0) and is_close(overall.effective_cases, 2.0)
  expect overall.warnings is [:few_cases_dominate(2, share)] and is_close(share, 0.5)
  expect overall.dominant_customer == "bob"

  own = estimate_in(report.rows[1].finding)
  expect own.warnings is [:few_cases_dominate(0, _)] and own.dominant_customer == "ann"
}

test "warnings come in order: a few cases, then the weights, then the shrinkage" {
  log = List.filled_by(28, at => logged("{at / 4}", 0.5, "coupon", 10.0))
    + List.filled(4, logged("other", 0.5, "nothing", 0.0))
  :partial(overall) =
    evaluate(coupons_for_all(7), log, zero_to_ten).finding else panic("not partial")
  expect overall.cases == 28 and overall.gain.interval is none

  [:few_cases_dominate(_, share), :weights_dont_add_up(mismatch), :gain_understated(shrinkage)] =
    overall.warnings else panic("{overall.warnings}")
  expect is_close(overall.effective_cases, 28.0) and is_close(share, 1.0 / 28.0)
  expect is_close(mismatch, 0.875) and is_close(shrinkage, 1.0 / 15.0)
}

// Returns the reason that a table with this many rows refuses a case, if it does.
fn fault_in(case: Case, rows: Size) -> CaseFault? {
  (_, refusals) = skipping_refused(coupons_for_all(rows), [case], zero_to_ten)
  refusals.first()?.fault
}

test "a case is refused for its reward, then its probabilities, then its action, then its facts" {
  var case = Case { ..logged("", 0.0, "coupon", 11.0), facts: Map() }
  case.probabilities["nothing"] = 0.5
  expect fault_in(case, 1) == :reward_out_of_range(11.0)
  case.reward = 10.0
  expect fault_in(case, 1) == :bad_total(0.5)
  case.probabilities["nothing"] = 1.0
  expect fault_in(case, 1) == :impossible_action("coupon")
  case.action = "nothing"
  expect fault_in(case, 1) == :missing_fact("tier")
}

test "a probability that's over 1 by any amount is refused, and one just under it isn't" {
  expect fault_in(logged("any", 1.0 + 1e-13, "coupon", 10.0), 0) == :bad_probability("coupon")

  just_under = logged("any", 1.0 - 1e-13, "coupon", 10.0)
  expect evaluate(coupons_for_all(0), [just_under], zero_to_ten).counts.agreed == 1
}
