// Small logs whose answers were worked out in full. Each brings several rules together.
import rule_replay { Case, CaseFault, Options, Replay, Row, RuleTable, Value, evaluate }
import ./helpers { estimate_in, expect_figure, is_close, named, zero_to_ten }

// Proposes the offer for everyone, with a row for each of the tiers "0", "1" and so on.
fn offer_to_all(rows: Size) -> RuleTable {
  RuleTable {
    rows: List.filled_by(rows, row => Row {
      name: "{row}",
      when: [:equals("tier", "{row}")],
      action: "offer",
    }),
    default_action: "offer",
  }
}

fn visit(tier: Str, offer_chance: F64, action: Str, reward: F64 = 0.0) -> Case {
  Case {
    facts: Map.of_pairs([("tier", Value.text(tier))]),
    action,
    reward,
    probabilities: Map.of_pairs([("offer", offer_chance), ("nothing", 1.0 - offer_chance)]),
  }
}

fn guests() -> List<Case> {
  List.filled(60, visit("guest", 0.25, "offer", 10.0))
    + List.filled(40, visit("guest", 0.25, "offer"))
    + List.filled(90, visit("guest", 0.25, "nothing", 10.0))
    + List.filled(210, visit("guest", 0.25, "nothing"))
}

test "customers, refusals, a cap and a projection are all printed in their places" {
  options = Options { ..zero_to_ten, weight_cap: 2.0, expected_cases: 1000 }
  var replay = Replay.new(offer_to_all(0), options)
  for at, case in guests() { replay.add(named("{at / 2}", case)) }
  for at in 400..500 {
    expect replay.add(named("{at / 2}", visit("guest", 0.25, "offer", 11.0))) fails _
  }

  expect "{replay.report()}" == """
    Row          Action  Cases  Customers  Agreed  Unsupported  Logged  Estimate  95% interval  Gain  95% interval  Projected gain  95% interval
    (default) *  offer     400        200     100            0     3.8       6.0    4.5 to 7.4   2.3    0.9 to 3.5            1800   745 to 2812
    (overall) *            400        200     100            0     3.8       6.0    4.5 to 7.4   2.3    0.9 to 3.5            1800   745 to 2812

    * (default): The cap cut 100 cases, and 50.0% of the weight. Uncapped, the estimate is 6.0.
    * (overall): Covers only 400 of 500 cases, leaving out 100 refused.
    * (overall): The cap cut 100 cases, and 50.0% of the weight. Uncapped, the estimate is 6.0.
    The estimates assume that actions were drawn afresh for each case.
    The counts leave out 100 refused cases.
    Weights are capped at 2, except in the intervals.
    1,000 cases are expected, in the same mix as those offered, including the refused ones. A projected gain is only for the part that its estimate covers.
    The intervals assume that rewards are from 0 to 10.
    """
}

test "a report partway through a log leaves the next one as if the log had been given whole" {
  log = guests()
  var replay = Replay.new(offer_to_all(0), zero_to_ten)
  for case in log[..100] { replay.add(case) }
  early = estimate_in(replay.report().finding)
  expect is_close(early.reward.value, 6.0) and early.warnings == [:weights_dont_add_up(3.0)]
  expect_figure(early.gain, 0.0, -0.180, 0.180)

  for case in log[100..] { replay.add(case) }
  late = estimate_in(replay.report().finding)
  expect_figure(late.gain, 2.25, 1.351, 3.123)
  expect late.warnings == [] and replay.report() == evaluate(offer_to_all(0), log, zero_to_ten)
}

test "if customers tie, a warning names the one whose row comes first" {
  log = [
    named("ann", visit("other", 0.5, "offer", 10.0)),
    named("ann", visit("other", 0.5, "nothing")),
    named("bob", visit("0", 0.5, "offer")),
    named("bob", visit("0", 0.5, "nothing")),
  ]

  report = evaluate(offer_to_all(1), log, zero_to_ten)
  overall = estimate_in(report.finding)
  expect is_close(overall.reward.value, 5.0) and is_close(overall.effective_cases, 2.0)
  expect overall.warnings is [:few_cases_dominate(2, share)] and is_close(share, 0.5)
  expect overall.dominant_customer == "bob"

  own = estimate_in(report.rows[1].finding)
  expect own.warnings is [:few_cases_dominate(0, _)] and own.dominant_customer == "ann"
}

test "warnings come in order: a few cases, then the weights, then the shrinkage" {
  log = List.filled_by(28, at => visit("{at / 4}", 0.5, "offer", 10.0))
    + List.filled(4, visit("other", 0.5, "nothing"))
  :partial(overall) = evaluate(offer_to_all(7), log, zero_to_ten).finding else panic("not partial")
  expect overall.cases == 28 and overall.gain.interval is none

  [:few_cases_dominate(_, share), :weights_dont_add_up(mismatch), :gain_understated(shrinkage)] =
    overall.warnings else panic("{overall.warnings}")
  expect is_close(overall.effective_cases, 28.0) and is_close(share, 1.0 / 28.0)
  expect is_close(mismatch, 0.875) and is_close(shrinkage, 1.0 / 15.0)
}

// Returns the reason that a table with this many rows refuses a case, if it does.
fn fault_in(case: Case, rows: Size) -> CaseFault? {
  var replay = Replay.new(offer_to_all(rows), zero_to_ten)
  replay.add(case) catch refusal { return refusal.fault }
  none
}

test "a case is refused for its reward, then its probabilities, then its action, then its facts" {
  var case = Case { ..visit("", 0.0, "offer", 11.0), facts: Map() }
  case.probabilities["nothing"] = 0.5
  expect fault_in(case, 1) == :reward_out_of_range(11.0)
  case.reward = 10.0
  expect fault_in(case, 1) == :bad_total(0.5)
  case.probabilities["nothing"] = 1.0
  expect fault_in(case, 1) == :impossible_action("offer")
  case.action = "nothing"
  expect fault_in(case, 1) == :missing_fact("tier")
}

test "a probability that's over 1 by any amount is refused, and one just under it isn't" {
  expect fault_in(visit("any", 1.0 + 1e-13, "offer", 10.0), 0) == :bad_probability("offer")

  just_under = visit("any", 1.0 - 1e-13, "offer", 10.0)
  expect evaluate(offer_to_all(0), [just_under], zero_to_ten).counts.agreed == 1
}
