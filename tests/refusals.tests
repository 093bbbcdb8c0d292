// A caller may skip the cases that `Replay.add` refuses, and carry on.
import rule_replay { Case, Interval, Options, Replay, Report, RuleTable }
import ./helpers { coupons_for_all, estimate_in, logged, shoppers, zero_to_one }

// Returns the report, and the position that each refusal gave.
fn skipping(rules: RuleTable, log: [Case], options: Options) -> (Report, List<Size>) {
  var replay = Replay.new(rules, options), refusals = List<Size>()
  for case in log {
    replay.add(case) catch refusal { refusals.push(refusal.position) }
  }

  (replay.report(), refusals)
}

test "positions count the cases that were refused" {
  log: List<Case> = [
    logged("any", 0.5, "coupon", 10.0),
    logged("any", 0.5, "coupon", 500.0),
    logged("any", 0.5, "coupon", -1.0),
    logged("any", 0.0, "nothing", 10.0),
    logged("any", 0.1, "coupon", 10.0),
    logged("any", 0.5, "nothing", 10.0),
  ]

  options = Options { reward_range: Interval { low: 0.0, high: 100.0 }, weight_cap: 5.0 }
  (report, refusals) = skipping(coupons_for_all(0), log, options)
  expect refusals == [1, 2]
  expect report.rows[0].unsupported_cases == [3]

  estimate = estimate_in(each(report.finding, report.rows[0].finding))
  expect (estimate.capping?.cases else []) == [4]
  expect estimate.warnings is [:few_cases_dominate(4, _)]
}

test "a refused case makes the overall estimate partial, and no row's" {
  log = [logged("any", 1.0, "coupon", 500.0)] + shoppers("any", 100, 1.0, "coupon", 50)
  (report, _) = skipping(coupons_for_all(0), log, zero_to_one)
  expect report.rows[0].finding is :complete(_)
  expect report.finding is :partial(_)
}
