// A probability that's less than 1e-12 from 0 counts as 0.
import random
import rule_replay { Case, Drawn, Report }
import ./drawn_logs { any_options }
import ./helpers {
  buyers, coupons_for_all, estimate_in, expect_rounded, logged, named, offers, skipping_refused,
  three_places, zero_to_ten,
}

// A thousand ordinary cases come first.
fn report_with(last: [Case]) -> Report {
  log = buyers("any", 500, 0.5, "coupon", 300) + buyers("any", 500, 0.5, "nothing", 200) + last
  skipping_refused(coupons_for_all(0), log, zero_to_ten).0
}

fn forty_at(chance: F64) -> List<Case> { buyers("any", 40, chance, "nothing", 0) }

test "a chance that's only left over by rounding gives no support" {
  report = report_with(forty_at(1.0 - 0.7 - 0.3))
  expect report.rows[0].unsupported_cases == List.filled_by(40, i => 1000 + i)
  expect report.finding is :partial(_) and report == report_with(forty_at(0.0))
  expect_rounded(estimate_in(report.finding).gain, 1.0, 0.677, 1.319, three_places)
}

test "a chance that rounding took below 0 isn't refused" {
  report = report_with(forty_at(1.0 - 0.9 - 0.1))
  expect report.refused_cases == [] and report == report_with(forty_at(0.0))
}

test "an action can't have been taken at a chance that counts as 0" {
  report = report_with([logged("any", 1e-13, "coupon", 0.0)] + forty_at(1e-13)[1..])
  expect report.refused_cases == [1000] and report.counts.unsupported == 39
}

test "a chance of just 1e-12 is a chance" {
  report = report_with(forty_at(1e-12))
  expect report.finding is :complete(_)
  expect_rounded(estimate_in(report.finding).gain, 1.192, 0.378, 1.803, three_places)
}

const actions: List<Text> = ["coupon", "nothing", "mail"]
const crumbs = [-0.0, 5e-324, 1e-100, 1.0 - 0.7 - 0.3, 1.0 - 0.9 - 0.1, 9.99e-13, -9.99e-13]

// The last set doesn't add up to 1.
const odds = [[1.0, 0.0, 0.0], [0.3, 0.7, 0.0], [0.0, 0.5, 0.5], [0.2, 0.2, 0.6], [0.0, 0.0, 0.9]]

// Any action may have any of the probabilities, and may have been taken whatever that was.
fn draw_case(edit rng: random.Rng) -> Case {
  (chances, shift) = (odds[rng.below(odds.size)], rng.below(3))
  tier = ["gold", "blue", "red"][rng.below(3)]
  var case = named("{rng.below(20)}", logged(tier, 0.5, actions[rng.below(3)], rng.float()))
  for at, action in actions { case.probabilities[action] = chances[(at + shift) % 3] }
  case
}

test "a probability that counts as 0 gives the same report and the same refusals as 0" (seed: Int) {
  var rng = random.new(seed)
  exact = List.filled_by(rng.below(60), _ => draw_case(edit rng))
  var rounded = copy exact
  for at, edit case in rounded {
    for action in actions {
      if case.probabilities[action] == 0.0 {
        case.probabilities[action] = crumbs[rng.below(crumbs.size)]
      }

      expect case.chance_of(action) == exact[at].chance_of(action)
    }
  }

  options = any_options(each(Drawn.all))
  expect skipping_refused(offers(), rounded, options) == skipping_refused(offers(), exact, options)
}
