// A caller may skip the cases that `Replay.add` refuses, and carry on.
import random
import rule_replay {
  Capping, Case, Counts, Estimate, Finding, Interval, InvalidCase, Options, evaluate,
}
import ./helpers {
  coupons_for_all, estimate_in, findings_in, interval_of, is_close, logged, projection_in, shoppers,
  skipping_refused, zero_to_one,
}

fn positions_of(refusals: [InvalidCase]) -> List<Size> { refusals.map(refusal => refusal.position) }

test "positions count the cases that were refused" {
  log: List<Case> = [
    logged("any", 0.5, "coupon", 10.0),
    logged("any", 0.5, "coupon", 500.0),
    logged("any", 0.5, "coupon", -1.0),
    logged("any", 0.0, "nothing", 10.0),
    logged("any", 0.1, "coupon", 10.0),
    logged("any", 0.5, "nothing", 10.0),
  ]

  options = Options { reward_range: Interval { low: 0.0, high: 100.0 }, weight_cap: 5.0 }
  (report, refusals) = skipping_refused(coupons_for_all(0), log, options)
  expect positions_of(refusals) == [1, 2] and report.refused_cases == [1, 2]
  expect report.counts == Counts { cases: 4, agreed: 2, disagreed: 1, unsupported: 1 }
  expect report.rows[0].unsupported_cases == [3]

  estimate = estimate_in(each(report.finding, report.rows[0].finding))
  expect (estimate.capping?.cases else []) == [4]
  expect estimate.warnings is [:few_cases_dominate(4, _)]
}

test "a refused case makes the overall estimate partial, and no row's" {
  log = [logged("any", 1.0, "coupon", 500.0)] + shoppers("any", 100, 1.0, "coupon", 50)
  (report, _) = skipping_refused(coupons_for_all(0), log, zero_to_one)
  expect report.rows[0].finding is :complete(_)

  :partial(overall) = report.finding else panic("not partial")
  expect overall.cases == 100 and overall.reward.value == 0.5
  expect interval_of(overall.reward).low.is_near(0.396, 0.0005)
  expect interval_of(overall.reward).high.is_near(0.604, 0.0005)
  expect "{report}" == """
    Row          Action  Cases  Agreed  Unsupported  Logged  Estimate    95% interval   Gain     95% interval
    (default)    coupon    100     100            0   0.500     0.500  0.396 to 0.604  0.000  -0.015 to 0.015
    (overall) *            100     100            0   0.500     0.500  0.396 to 0.604  0.000  -0.015 to 0.015

    * (overall): Covers only 100 of 101 cases, leaving out 1 refused.
    The counts leave out 1 refused case.
    The intervals assume that rewards are from 0 to 1.
    """
}

test "a report with nothing but refusals has no evidence, and still tells of them" {
  (report, _) =
    skipping_refused(coupons_for_all(0), [logged("any", 1.0, "coupon", 500.0)], zero_to_one)
  expect report.finding == :no_evidence(:no_cases) and report.refused_cases == [0]
  expect "{report}".contains("\nThe counts leave out 1 refused case.\n")
}

test "the overall note gives refusals beside its other reasons, and a row's note doesn't" {
  log = bad_cases() + [
    logged("0", 0.5, "nothing", 0.0),
    logged("any", 0.5, "coupon", 1.0),
    logged("any", 0.0, "nothing", 0.0),
  ]

  text = "{skipping_refused(coupons_for_all(1), log, zero_to_one).0}"
  expect text.contains("* (default): Covers only 1 of 2 cases, leaving out 1 unsupported.\n")
  expect text.contains(
    "* (overall): Covers only 1 of 7 cases, leaving out 4 refused and 1 unsupported and 1 in"
  )
  expect text.contains("\nThe counts leave out 4 refused cases.\n")
}

// Cases that are refused for each kind of fault. Their rewards would widen the log's range.
fn bad_cases() -> List<Case> {
  [
    logged("0", 0.0, "coupon", 99.0),
    logged("1", 0.5, "coupon", F64.nan()),
    logged("2", 1.5, "coupon", -99.0),
    Case { ..logged("0", 0.5, "coupon", 99.0), facts: Map() },
  ]
}

// Returns a log, and the positions of its good cases.
fn draw_log_with_bad_cases(seed: Int) -> (List<Case>, List<Size>) {
  var rng = random.new(seed), log = List<Case>(), good = List<Size>()
  bad = bad_cases()
  bad_rate = [0.03, 0.3, 0.9][rng.below(3)]
  chances = [0.5, 1.0, 0.1, 0.0][..1 + rng.below(4)]
  for _ in 0..rng.below(40) {
    if rng.chance(bad_rate) {
      log.push(bad[rng.below(bad.size)])
      continue
    }

    chance = chances[rng.below(chances.size)]
    action = if rng.chance(chance.sqrt()) { "coupon" } else { "nothing" }
    good.push(log.size)
    log.push(logged("{rng.below(3)}", chance, action, rng.float().powi(8)))
  }

  (log, good)
}

// Returns an estimate with each of its positions looked up in `places`.
fn moved(estimate: Estimate, places: [Size]) -> Estimate {
  Estimate {
    ..estimate,
    warnings: estimate.warnings.map(warning => match warning {
      :few_cases_dominate(at, share) => :few_cases_dominate(places[at], share)
      :one_reward_dominates(at, part) => :one_reward_dominates(places[at], part)
      :weights_dont_add_up(_) | :gain_understated(_) => warning
    }),
    capping: estimate.capping.map(cut => Capping { ..cut, cases: cut.cases.map(at => places[at]) }),
  }
}

fn expected_finding(without_refusals: Finding, places: [Size], is_whole: Bool) -> Finding {
  match without_refusals {
    :complete(estimate) if is_whole => :complete(moved(estimate, places))
    :complete(estimate) | :partial(estimate) => :partial(moved(estimate, places))
    :no_evidence(gap) => :no_evidence(gap)
  }
}

// Gives a finding the projection of another, having checked that it's this part of its own.
fn projected_as(finding: Finding, other: Finding, part: F64) -> Finding {
  if finding is :no_evidence(_) or estimate_in(finding).projection is none { return finding }
  (before, after) = (projection_in(finding), projection_in(other))
  expect is_close(after.cases, part * before.cases)
  expect is_close(after.gain.value, part * before.gain.value)
  expect (after.gain.interval is none) == (before.gain.interval is none)
  if before.gain.interval is some(ends) {
    expect is_close(interval_of(after.gain).low, part * ends.low)
    expect is_close(interval_of(after.gain).high, part * ends.high)
  }

  estimate = Estimate { ..estimate_in(finding), projection: after }
  if finding is :complete(_) { :complete(estimate) } else { :partial(estimate) }
}

test "refusals move positions, make the whole partial and scale projections, and nothing else" (
  seed: Int,
) {
  (log, good) = draw_log_with_bad_cases(seed)
  rules = coupons_for_all(2)
  options = Options {
    weight_cap: each(none, some(3.0)),
    min_effective_cases: each(0, 30),
    expected_cases: each(none, some(1000)),
  }

  (report, refusals) = skipping_refused(rules, log, options)
  expect (positions_of(refusals) + good).sorted() == List.filled_by(log.size, at => at)

  accepted = F64(good.size) / F64(log.size)
  var expected = evaluate(rules, good.map(at => log[at]), options)
  expected.refused_cases = positions_of(refusals)
  expected.finding = expected_finding(expected.finding, good, refusals.is_empty())
  expected.finding = projected_as(expected.finding, report.finding, accepted)
  for number, edit row in expected.rows {
    row.finding = expected_finding(row.finding, good, true)
    row.finding = projected_as(row.finding, report.rows[number].finding, accepted)
    row.unsupported_cases = row.unsupported_cases.map(at => good[at])
  }

  expect report == expected
}

// The drawn logs have refused cases, unsupported ones and rows that were never tried.
test "if the same log is expected again, a projection is over just the cases that were covered" (
  seed: Int,
) {
  (log, _) = draw_log_with_bad_cases(seed)
  if log.is_empty() { return }
  (report, _) = skipping_refused(coupons_for_all(2), log, Options { expected_cases: log.size })
  for finding in findings_in(report) {
    if finding is :no_evidence(_) { continue }
    (estimate, projection) = (estimate_in(finding), projection_in(finding))
    expect is_close(projection.cases, F64(estimate.cases))
    expect is_close(projection.gain.value, F64(estimate.cases) * estimate.gain.value)
  }
}
