// What the table would gain over a period with a given number of cases.
import rule_replay { Case, Finding, Options, Replay, Report, evaluate }
import ./helpers {
  buyers, coupons_for_all, estimate_in, expect_rounded, guests, is_close, logged, named,
  projection_in, shrinkage_in, zero_to_ten,
}

fn expecting(cases: Int) -> Options { Options { ..zero_to_ten, expected_cases: cases } }

fn members() -> List<Case> {
  buyers("0", 600, 0.5, "coupon", 240) + buyers("0", 600, 0.5, "nothing", 300)
}

fn six_cases() -> List<Case> {
  buyers("any", 3, 0.5, "coupon", 2) + buyers("any", 3, 0.5, "nothing", 0)
}

// The three are given to the nearest whole number.
fn expect_projected(finding: Finding, value: F64, low: F64, high: F64) {
  expect_rounded(projection_in(finding).gain, value, low, high, 0.5)
}

test "a default alone has all of the expected cases" {
  report = evaluate(coupons_for_all(0), guests(), expecting(1_000_000))
  finding = each(report.finding, report.rows[0].finding)
  expect is_close(estimate_in(finding).gain.value, 2.25)
  expect projection_in(finding).cases == 1e6
  expect_projected(finding, 2_250_000.0, 1_351_260.0, 3_123_420.0)
}

test "each row has its part of the expected cases, and the whole goes by its own gain" {
  report = evaluate(coupons_for_all(1), guests() + members(), expecting(100_000))
  expect_projected(report.rows[0].finding, -37_500.0, -59_151.0, -15_561.0)
  expect_projected(report.rows[1].finding, 56_250.0, 33_781.0, 78_086.0)
  expect_projected(report.finding, 18_752.0, -13_175.0, 50_084.0)
}

test "a row's expected cases aren't rounded" {
  report = evaluate(coupons_for_all(1), guests() + members(), expecting(10))
  expect report.rows.map(row => projection_in(row.finding).cases) == [7.5, 2.5]
  expect is_close(projection_in(report.rows[0].finding).gain.value, -3.75)
  expect is_close(projection_in(report.rows[1].finding).gain.value, 5.625)
  expect projection_in(report.finding).gain.value.is_near(1.875, 0.0005)
}

test "what's expected is cases, and not customers" {
  one_each = buyers("any", 100, 0.5, "coupon", 70) + buyers("any", 100, 0.5, "nothing", 20)
  log = List.filled_by(2000, at => named("{at / 10}", one_each[at / 10]))
  report = evaluate(coupons_for_all(0), log, Options { ..expecting(50_000), drawn: :per_customer })
  expect_projected(each(report.finding, report.rows[0].finding), 125_000.0, 86_225.0, 161_457.0)
}

test "a gain with no interval is projected with none, and is still warned about" {
  report = evaluate(coupons_for_all(0), six_cases(), Options { expected_cases: 600 })
  finding = each(report.finding, report.rows[0].finding)
  gain = projection_in(finding).gain
  expect is_close(gain.value, 2000.0) and gain.interval is none
  expect estimate_in(finding).warnings is [:few_cases_dominate(_, _), ..]
}

test "it's the capped gain that's projected" {
  log = buyers("any", 50, 0.5, "coupon", 0)
    + buyers("any", 50, 0.5, "nothing", 0)
    + buyers("any", 10, 0.1, "coupon", 10)
    + buyers("any", 90, 0.1, "nothing", 0)
  report = evaluate(coupons_for_all(0), log, Options { ..expecting(1000), weight_cap: 5.0 })
  finding = each(report.finding, report.rows[0].finding)
  expect_projected(finding, 2833.0, 2740.0, 6260.0)
  expect (estimate_in(finding).capping?.cases else []) == List.filled_by(10, i => 100 + i)
}

test "expecting one case gives the gain itself, and without the option there's no projection" {
  one = evaluate(coupons_for_all(0), guests(), expecting(1)).finding
  expect is_close(projection_in(one).gain.value, 2.25)
  expect projection_in(one).gain == estimate_in(one).gain

  plain = evaluate(coupons_for_all(0), guests(), zero_to_ten)
  expect estimate_in(each(plain.finding, plain.rows[0].finding)).projection is none
}

test "nothing is projected over unsupported cases, or over a row with no evidence" {
  log = guests() + buyers("guest", 400, 0.0, "nothing", 0) + buyers("0", 200, 1e-6, "nothing", 0)
  report = evaluate(coupons_for_all(1), log, expecting(10_000))
  expect report.rows[0].finding == :no_evidence(:never_tried)

  finding = each(report.finding, report.rows[1].finding)
  expect finding is :partial(_) and projection_in(finding).cases == 4000.0
  expect_projected(finding, 9000.0, 5405.0, 12_494.0)
}

test "a gain that's understated is projected with no interval" {
  log = [logged("0", 0.5, "coupon", 10.0), logged("1", 0.5, "nothing", 0.0)]
  finding = evaluate(coupons_for_all(2), log, expecting(1000)).finding
  expect shrinkage_in(estimate_in(finding)) is not none
  expect projection_in(finding).gain.interval is none
}

// The refused cases come last, and earn more than the range allows.
fn with_refusals(rows: Size, log: [Case], refused: Size, expected: Int) -> Report {
  var replay = Replay.new(coupons_for_all(rows), expecting(expected))
  for case in log { replay.add(case) }
  for _ in 0..refused {
    expect replay.add(logged("guest", 0.25, "coupon", 11.0)) fails _
  }

  replay.report()
}

test "nothing is projected over the part of the expected cases that would be refused" {
  report = with_refusals(0, guests(), 400, 8000)
  expect report.rows[0].finding is :complete(_) and report.finding is :partial(_)

  finding = each(report.finding, report.rows[0].finding)
  expect is_close(estimate_in(finding).gain.value, 2.25) and projection_in(finding).cases == 4000.0
  expect_projected(finding, 9000.0, 5405.0, 12_494.0)
}

test "each row's part of the expected cases is its part of all that were offered" {
  report = with_refusals(1, guests() + members(), 400, 100_000)
  expect_projected(report.rows[0].finding, -30_000.0, -47_321.0, -12_449.0)
  expect_projected(report.rows[1].finding, 45_000.0, 27_025.0, 62_468.0)
  expect_projected(report.finding, 15_002.0, -10_540.0, 40_067.0)
  expect report.rows.map(row => projection_in(row.finding).cases) == [60_000.0, 20_000.0]
  expect projection_in(report.finding).cases == 80_000.0
}

test "if any case was refused, the printed report says that the mix includes such cases" {
  text = "{with_refusals(0, guests()[..each(0, 400)], each(1, 400), 8000)}"
  expect text.lines().has(
    "8,000 cases are expected, in the same mix as those offered, including the refused ones. "
      + "A projected gain is only for the part that its estimate covers."
  )
}

test "the printed report has two more columns, and says how many cases are expected" {
  expect "{evaluate(coupons_for_all(0), guests(), expecting(1_000_000))}" == """
    Row        Action  Cases  Agreed  Unsupported  Logged  Estimate  95% interval  Gain  95% interval  Projected gain        95% interval
    (default)  coupon    400     100            0     3.8       6.0    5.0 to 7.0   2.3    1.4 to 3.1         2250000  1351260 to 3123420
    (overall)            400     100            0     3.8       6.0    5.0 to 7.0   2.3    1.4 to 3.1         2250000  1351260 to 3123420

    1,000,000 cases are expected, in the same mix as those counted.
    The intervals assume that rewards are from 0 to 10.
    """
}

test "without the option, the printed report has no projected columns, and no note of them" {
  expect "{evaluate(coupons_for_all(0), guests(), zero_to_ten)}" == """
    Row        Action  Cases  Agreed  Unsupported  Logged  Estimate  95% interval  Gain  95% interval
    (default)  coupon    400     100            0     3.8       6.0    5.0 to 7.0   2.3    1.4 to 3.1
    (overall)            400     100            0     3.8       6.0    5.0 to 7.0   2.3    1.4 to 3.1

    The intervals assume that rewards are from 0 to 10.
    """
}

test "the projected columns have their own decimal places, by their narrowest interval" {
  log = guests() + members()
  expect "{evaluate(coupons_for_all(1), log, expecting(10))}".contains("  -3.8  -5.9 to -1.6\n")

  text = "{evaluate(coupons_for_all(1), log, expecting(1))}"
  expect text.contains("  0.56    0.34 to 0.78\n") and text.contains("\n1 case is expected, ")
}

test "a projected gain with no interval is printed to six digits, and its interval as unknown" {
  text = "{evaluate(coupons_for_all(0), six_cases(), Options { expected_cases: 600 })}"
  expect text.count("  2000.00       unknown\n") == 2 and text.contains("A few cases dominate")
}

test "a gain that's only left by rounding doesn't set the decimal places" {
  log = [0.1, 0.7, 0.3].map(reward => logged("any", 0.3, "coupon", reward))
  report = evaluate(coupons_for_all(0), log, Options { expected_cases: 1000 })
  expect 0.0 < projection_in(report.finding).gain.value.abs() < 1e-9
  expect "{report}".count("0.000       unknown\n") == 2
}

test "the projected columns come last with customers too, and a partial projection says so" {
  log = [named("ann", logged("0", 0.0, "nothing", 0.0))] + guests()
  options = Options { ..expecting(401), confidence: 0.9 }
  text = "{evaluate(coupons_for_all(1), log, options)}"
  lines = text.lines()
  expect lines[0].contains("Customers") and lines[0].ends_with("Projected gain  90% interval")
  expect lines[1].words().list() == ["0", "*", "coupon", "1", "1", "0", "1"]
  expect lines[3].words().list().last_items(4)[0] == "900"
  expect lines.has(
    "401 cases are expected, in the same mix as those counted. "
      + "A projected gain is only for the part that its estimate covers."
  )
}
