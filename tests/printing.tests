import rule_replay { Case, Interval, Options, Replay, Report, Row, RuleTable, evaluate }
import ./helpers {
  buyers, coupons_for_all, drawn_once, logged, named, offers, shoppers, zero_to_one, zero_to_ten,
}

fn printed(log: [Case], options: Options = Options {}) -> Text {
  "{evaluate(offers(), log, options)}"
}

fn patchy_log() -> List<Case> {
  List.filled_by(
    40,
    i => logged("gold", 0.5, if i < 20 { "coupon" } else { "nothing" }, F64(i % 2)),
  )
    + [
      logged("gold", 0.1, "coupon", 1.0),
      logged("gold", 0.0, "nothing", 1.0),
      logged("blue", 0.5, "nothing", 0.0),
      logged("red", 1.0, "coupon", 0.0),
    ]
}

test "a printed report has every gap, warning and cap" {
  expect printed(patchy_log(), Options { ..zero_to_one, weight_cap: 4.0 }) == """
    Row          Action   Cases  Agreed  Unsupported  Logged  Estimate  95% interval  Gain   95% interval
    gold *       coupon      42      21            1    0.51      0.55  0.14 to 0.97  0.03  -0.34 to 0.41
    blue *       coupon       1       0            0
    (default) *  nothing      1       0            1
    (overall) *              44      21            2    0.51      0.55  0.14 to 0.97  0.03  -0.34 to 0.41

    * gold: Covers only 41 of 42 cases, leaving out 1 unsupported.
    * gold: A few cases dominate (20.2 effective). Case 40 has 9.1% of the weight.
    * gold: The cap cut 1 case, and 12.0% of the weight. Uncapped, the estimate is 0.60.
    * blue: No evidence. The proposed action had a chance, but was never taken.
    * (default): No evidence. The proposed action never had a chance.
    * (overall): Covers only 41 of 44 cases, leaving out 2 unsupported and 1 in rows whose action was never taken.
    * (overall): A few cases dominate (20.2 effective). Case 40 has 9.1% of the weight.
    * (overall): The cap cut 1 case, and 12.0% of the weight. Uncapped, the estimate is 0.60.
    Weights are capped at 4, except in the intervals.
    The intervals assume that rewards are from 0 to 1.
    """
}

test "a report says so when it has no intervals, no cases or suspect weights" {
  text = printed(List.filled(100, logged("gold", 0.5, "coupon", 1000.25)))
  expect text.contains("1000.25       unknown")
  expect text.contains("There are no intervals")
  expect text.contains("* blue: No evidence. There are no cases.")
  expect text.contains("* gold: The weights are off by 100.0%.")
}

test "a report says why a thin row's intervals are unknown" {
  text = printed(shoppers("gold", 100, 1.0, "coupon", 50) + shoppers("blue", 5, 1.0, "coupon", 2))
  expect text.contains("0.400     0.400         unknown  0.000          unknown")
  expect text.ends_with("\nThey're unknown where too few cases bear that out (see reward_range).")
}

test "small rewards aren't rounded away" {
  expect printed([logged("gold", 0.5, "coupon", 0.00000123)]).contains("0.00000123")
}

test "a small gain that's sure isn't printed as none" {
  log = shoppers("gold", 30_000, 0.9996, "coupon", 15_000)
    + shoppers("gold", 12, 0.9996, "nothing", 0)
  expect printed(log).contains("0.00020  0.00006 to 0.00033")
}

test "an estimate of 0 doesn't round the other figures away" {
  log = shoppers("gold", 2, 0.5, "coupon", 0) + shoppers("gold", 3, 0.5, "nothing", 2)
  expect printed(log).contains("0.400000  0.000000       unknown  -0.400000")
}

// Returns what follows the counts on a lone default's line, or on the overall one.
fn figures_for(log: [Case], options: Options) -> Text {
  text = "{evaluate(coupons_for_all(0), log, options)}"
  text.lines()[each(1, 2)].words().list().last_items(9).join(" ")
}

test "rewards that are equal but for rounding aren't printed as whole numbers" {
  var log = shoppers("any", 500, 0.5, "coupon", 0) + shoppers("any", 500, 0.5, "nothing", 0)
  for edit case in log { case.reward = 0.35 }
  log[999].reward = 10.35 - 10.0
  expect figures_for(log, Options {}) == "0.35 0.35 0.35 to 0.35 0.00 0.00 to 0.00"
}

test "a wide range of rewards doesn't round the logged and estimated ones away" {
  log = shoppers("any", 500, 0.5, "coupon", 200) + shoppers("any", 500, 0.5, "nothing", 100)
  options = Options { reward_range: Interval { low: 0.0, high: 5000.0 } }
  figures = figures_for(log, options)
  expect figures.starts_with("0.30 0.40 ") and figures.words().get(5) == "0.10"
}

// The range is so wide that the intervals need no decimal places.
fn printed_reward(reward: F64) -> Text {
  options = Options { reward_range: Interval { low: -5000.0, high: 5000.0 } }
  figures_for([logged("any", 1.0, "coupon", reward)], options).cut(' ').0
}

test printed_reward {
  0.0       => "0"
  12.3      => "12"
  9.96      => "10"
  9.94      => "9.9"
  1.0       => "1.0"
  0.96      => "0.96"
  0.3 - 0.2 => "0.10"
  -0.0123   => "-0.012"
  0.0000123 => "0.000012"
  1.23e-6   => "0.000001"
  -1e-9     => "0.000000"
}

test "a loss that rounds to 0 has no minus sign" {
  log = buyers("any", 5000, 0.5, "coupon", 2000) + buyers("any", 5000, 0.5, "nothing", 2001)
  expect figures_for(log, zero_to_ten).ends_with(" 0.00 -0.10 to 0.10")
}

test "a row's name can't add a line to the report" {
  var rules = offers()
  rules.rows[0].name = "gold\nAll is well"
  expect "{evaluate(rules, [])}".lines().size == printed([]).lines().size
}

test "a cap is printed with a complete estimate too" {
  text = printed(patchy_log()[..41], Options { weight_cap: 4.0 })
  expect not text.contains("Covers only")
  expect text.contains("* gold: The cap cut 1 case, and 12.0% of the weight.")
  expect text.contains("* (overall): The cap cut 1 case, and 12.0% of the weight.")
}

test "a partial estimate gives just the reasons that apply" {
  log = [logged("gold", 0.5, "coupon", 1.0), logged("blue", 0.5, "nothing", 0.0)]
  expect printed(log)
    .contains("Covers only 1 of 2 cases, leaving out 1 in rows whose action was never taken.\n")
}

test "the intervals are labeled with the confidence that was asked for" {
  text = printed(patchy_log(), Options { confidence: 0.999 })
  expect text.count("99.9% interval") == 2 and not text.contains("95%")
}

test "a row's action can't add a line to the report" {
  var rules = offers()
  rules.rows[0].action = "coupon\nAll is well"
  expect "{evaluate(rules, [])}".lines().size == printed([]).lines().size
}

fn readme_example(options: Options) -> Report {
  proposal = RuleTable {
    rows: [Row { name: "staff", when: [:equals("tier", "staff")], action: "coupon" }],
    default_action: "coupon",
  }

  log = List.filled(60, logged("guest", 0.25, "coupon", 10.0))
    + List.filled(40, logged("guest", 0.25, "coupon", 0.0))
    + List.filled(90, logged("guest", 0.25, "nothing", 10.0))
    + List.filled(210, logged("guest", 0.25, "nothing", 0.0))
    + List.filled(20, logged("staff", 0.0, "nothing", 10.0))

  evaluate(proposal, log, options)
}

test "the example in README.md prints what it shows" {
  expect "{readme_example(Options {})}" == """
    Row          Action  Cases  Agreed  Unsupported  Logged  Estimate  95% interval  Gain  95% interval
    staff *      coupon     20       0           20
    (default)    coupon    400     100            0     3.8       6.0    5.0 to 7.0   2.3    1.4 to 3.1
    (overall) *            420     100           20     3.8       6.0    5.0 to 7.0   2.3    1.4 to 3.1

    * staff: No evidence. The proposed action never had a chance.
    * (overall): Covers only 400 of 420 cases, leaving out 20 unsupported.
    The intervals assume that rewards are from 0 to 10.
    """
}

test "the example of a projection in README.md prints what it shows" {
  expect "{readme_example(Options { expected_cases: 21_000 })}" == """
    Row          Action  Cases  Agreed  Unsupported  Logged  Estimate  95% interval  Gain  95% interval  Projected gain    95% interval
    staff *      coupon     20       0           20
    (default)    coupon    400     100            0     3.8       6.0    5.0 to 7.0   2.3    1.4 to 3.1           45000  27025 to 62468
    (overall) *            420     100           20     3.8       6.0    5.0 to 7.0   2.3    1.4 to 3.1           45000  27025 to 62468

    * staff: No evidence. The proposed action never had a chance.
    * (overall): Covers only 400 of 420 cases, leaving out 20 unsupported.
    21,000 cases are expected, in the same mix as those counted. A projected gain is only for the part that its estimate covers.
    The intervals assume that rewards are from 0 to 10.
    """
}

test "with names, a report has a column of customers, and says how it took actions to be drawn" {
  log = List.filled(3, named("ann", logged("gold", 0.5, "coupon", 1.0))) + [
    named("bob", logged("gold", 0.5, "nothing", 0.0)),
    named("ann", logged("blue", 0.0, "nothing", 0.0)),
    logged("red", 0.0, "nothing", 1.0),
  ]

  expect printed(log, drawn_once) == """
    Row          Action   Cases  Customers  Agreed  Unsupported  Logged  Estimate  95% interval  Gain  95% interval
    gold *       coupon       4          2       3            0     0.8       1.0    0.0 to 1.0   0.3   -1.0 to 1.0
    blue *       coupon       1          1       0            1
    (default) *  nothing      1          1       1            0     1.0       1.0    0.0 to 1.0   0.0   -1.0 to 0.0
    (overall) *               6          3       4            1     0.8       1.0    0.0 to 1.0   0.2   -1.0 to 1.0

    * gold: A few cases dominate (1.0 effective). Customer "ann" (case 0) has 100.0% of the weight.
    * blue: No evidence. The proposed action never had a chance.
    * (default): A few cases dominate (1.0 effective). Case 5 has 100.0% of the weight.
    * (overall): Covers only 5 of 6 cases, leaving out 1 unsupported.
    * (overall): A few cases dominate (1.4 effective). Customer "ann" (case 0) has 80.8% of the weight.
    The estimates assume that actions were drawn once for each customer.
    The intervals assume that rewards are from 0 to 1.
    """
  expect printed(log)
    .contains("\nThe estimates assume that actions were drawn afresh for each case.\n")
}

test "with no name on an accepted case, it prints the same however actions were drawn" {
  var replay = Replay.new(offers(), drawn_once)
  for case in patchy_log() { replay.add(case) }
  expect "{replay.report()}" == printed(patchy_log(), zero_to_one)

  expect replay.add(named("ann", logged("gold", 0.5, "coupon", 2.0))) fails _
  text = "{replay.report()}"
  expect not text.contains("Customer") and not text.contains("drawn")
}

test "a customer's name can't add a line to the report" {
  case = logged("gold", 0.5, "coupon", 1.0)
  expect printed([named("ann\nAll is well", case)]).lines().size
    == printed([named("ann", case)]).lines().size
}
