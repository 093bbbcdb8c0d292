// Reads the figures back from a printed report, and compares them with the report's own.
import rule_replay { Case, Estimate, Figure, Interval, Options, Report, evaluate }
import ./helpers {
  coupons_for_all, estimate_in, estimates_in, findings_in, projection_in, shoppers, width_of,
}

type Digit = Int where 0 <= it <= 3

// Shoppers who all had the same chance of a coupon, and the same luck.
data Crowd { row: Digit, size: Digit, odds: Digit, got_coupon: Bool, sales: Digit }

fn Crowd.cases(self) -> List<Case> {
  size = [1, 2, 30, 900][@size]
  chance = [0.05, 0.5, 0.999, 1.0][@odds]
  action = if @got_coupon or chance == 1.0 { "coupon" } else { "nothing" }
  shoppers("{@row}", size, chance, action, size * @sales / 3)
}

// Returns the numbers that follow a line's name, action and three counts.
fn figures_in(line: Str) -> List<F64> {
  line.words().list()[1..].filter_map(word => word.to_float())[3..]
}

fn ends_of(figure: Figure) -> List<F64> {
  if figure.interval is some(interval) { [interval.low, interval.high] } else { [] }
}

// Rounding may move a figure by a twentieth of its line's narrower interval, or else of its larger
// reward. In a report with no intervals, that reward is good to six digits.
fn expect_readable(line: Str, estimate: Estimate, has_any_intervals: Bool) {
  slack = if estimate.reward.interval is none {
    larger = max(estimate.reward.value.abs(), estimate.logged_reward.abs())
    if has_any_intervals { larger / 20.0 } else { larger * 5e-6 }
  } else if estimate.gain.interval is none {
    width_of(estimate.reward) / 20.0
  } else {
    min(width_of(estimate.reward), width_of(estimate.gain)) / 20.0
  }

  var wanted: List<F64> = [estimate.logged_reward]
  for figure in [estimate.reward, estimate.gain] { wanted += [figure.value] + ends_of(figure) }

  printed = figures_in(line)
  expect printed.size == wanted.size
  for i, figure in printed { expect (figure - wanted[i]).abs() <= slack * 1.001 }
}

test "rounding hides nothing that a reader could go by" (crowds: [Crowd; 3]) {
  var log = crowds.flat_map(crowd => crowd.cases())
  scale = each(1e-6, 1.0, -5e4)
  for edit case in log { case.reward *= scale }

  report = evaluate(coupons_for_all(3), log)
  text = "{report}"
  lines = text.lines()
  findings = findings_in(report)
  has_any_intervals = findings.any(finding => {
    finding is not :no_evidence(_) and estimate_in(finding).reward.interval is not none
  })

  for i, finding in findings {
    if finding is not :no_evidence(_) {
      expect_readable(lines[i + 1], estimate_in(finding), has_any_intervals)
    }
  }
}

// Rounding may move a projected gain by a twentieth of its interval. With none, it may move it by a
// twentieth of the larger reward on that many cases, or of the reward's interval.
test "projected figures are as readable, and leave the rest of the report as it was" (
  crowds: [Crowd; 3],
) {
  var log = crowds.flat_map(crowd => crowd.cases())
  (scale, expected_cases) = each((1e-6, 30), (1.0, 1), (1.0, 5000), (-5e4, Int.max_value()))
  for edit case in log { case.reward *= scale }

  report = evaluate(coupons_for_all(3), log, Options { expected_cases })
  (text, plain_text) = ("{report}", "{evaluate(coupons_for_all(3), log)}")
  (lines, plain) = (text.lines(), plain_text.lines())
  findings = findings_in(report)
  below = findings.size + 1
  expect lines.size == plain.size + 1
  expect lines[below..].filter(line => not line.contains(" expected, ")) == plain[below..]

  for i, finding in findings {
    added = lines[i + 1].strip_prefix(plain[i + 1]) else panic("the other columns have changed")
    if finding is :no_evidence(_) {
      expect added == ""
      continue
    }

    (estimate, projection) = (estimate_in(finding), projection_in(finding))
    detail = if projection.gain.interval is not none {
      width_of(projection.gain)
    } else if estimate.reward.interval is not none {
      width_of(estimate.reward) * projection.cases
    } else {
      max(estimate.reward.value.abs(), estimate.logged_reward.abs()) * projection.cases
    }

    wanted = [projection.gain.value] + ends_of(projection.gain)
    printed = added.words().filter_map(word => word.to_float())
    expect printed.size == wanted.size and added.ends_with("unknown") == (wanted.size == 1)
    for at, figure in printed { expect (figure - wanted[at]).abs() <= detail / 20.0 * 1.001 }
  }
}

// The rewards may be tiny, negative or nearly equal, and the range may be far wider than they are.
fn scaled_report(crowds: [Crowd]) -> Report {
  var log = crowds.flat_map(crowd => crowd.cases())
  (base, scale) = each((0.0, -1e-7), (0.0, -0.003), (0.0, 1.0), (0.35, 1e-16), (-2.5, 1e-3))
  for edit case in log { case.reward = base + scale * case.reward }
  evaluate(coupons_for_all(3), log, Options {
    reward_range: each(none, some(Interval { low: -5000.0, high: 5000.0 })),
    weight_cap: 3.0,
    expected_cases: 10,
  })
}

test "the largest reward is printed to two digits, or else to at least six places" (
  crowds: [Crowd; 2],
) {
  report = scaled_report(crowds)
  rewards =
    estimates_in(report).flat_map(estimate => [estimate.logged_reward, estimate.reward.value])
  largest = rewards.map(reward => reward.abs()).max() else return
  text = "{report}"
  printed = text.lines()[1..=report.rows.size + 1].flat_map(line => figures_in(line).first_items(2))
  second_digit = 10.0.pow(largest.log10().floor() - 1.0)
  error = ((printed.map(reward => reward.abs()).max() else 0.0) - largest).abs()
  expect error <= max(second_digit, 1e-6) / 2.0 * 1.001
}

test "no figure that's printed as 0 has a minus sign, in a column or in a note" (
  crowds: [Crowd; 2],
) {
  text = "{scaled_report(crowds)}"
  for word in text.words() {
    if word.trim_suffix(".").to_float() == 0.0 { expect not word.starts_with("-") }
  }
}
