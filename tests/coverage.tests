// Draws many logs from worlds whose true answers are known, and counts the intervals that miss.
import random
import rule_replay { Case, evaluate }
import ./helpers { Kind, coupons_for_all, estimate_in, kind, zero_to_one }
import ./scores { Score }

// In each row, each shopper is of any of the kinds, with even odds.
data World { rows: Size, cases_per_row: Size, kinds: List<Kind> }

const trials = 200

// At 95%, 10 misses are expected, and 16 is two standard deviations more.
const most_misses = 16

// Judges a table that gives everyone a coupon.
fn World.score(self) -> Score {
  kinds = F64(@kinds.size)
  true_reward = @kinds.sum(kind => kind.buys_with) / kinds
  true_gain =
    @kinds.sum(kind => (1.0 - kind.coupon_chance) * (kind.buys_with - kind.buys_without)) / kinds
  rules = coupons_for_all(@rows)

  var rng = random.new(1), score = Score {}
  for _ in 0..trials {
    estimate = estimate_in(evaluate(rules, @draw_even_log(edit rng), zero_to_one).finding)
    score.add(estimate, true_reward, true_gain)
  }

  score
}

fn World.draw_even_log(self, edit rng: random.Rng) -> List<Case> {
  var log = List<Case>()
  for i in 0..@rows * @cases_per_row {
    shopper = @kinds[rng.below(@kinds.size)]
    log.push(shopper.visit("{i % @rows}", edit rng))
  }

  log
}

test "with plenty of evidence, estimates center on the truth, and intervals are honest but tight" {
  set_time_limit(120s)
  kinds: List<Kind> = [kind(0.8, 0.7, 0.6), kind(0.25, 0.3, 0.1)]
  score = World { rows: 2, cases_per_row: 500, kinds }.score()
  expect score.mean_reward().is_near(0.5, 0.005)  // With no reweighting, it would be 0.605.
  expect 1 <= score.reward_misses <= most_misses and 1 <= score.gain_misses <= most_misses
  expect score.mean_width() < 0.115  // The textbook interval's is 0.10.
}

test "intervals stay honest where the evidence is thin" {
  set_time_limit(120s)
  rare_sales = World { rows: 1, cases_per_row: 300, kinds: [kind(0.2, 0.02, 0.01)] }
  short_log = World { rows: 1, cases_per_row: 20, kinds: [kind(0.5, 0.3, 0.6)] }
  hidden_half = World { ..rare_sales, kinds: [kind(0.9, 0.1, 0.1), kind(0.002, 0.9, 0.1)] }
  small_rows = World {
    rows: 20,
    cases_per_row: 15,
    kinds: [kind(0.8, 0.1, 0.1), kind(0.1, 0.9, 0.1)],
  }

  score = each(rare_sales, short_log, hidden_half, small_rows).score()
  expect score.reward_misses <= most_misses and score.gain_misses <= most_misses
}

test "with many small rows, estimates center on the truth, and intervals are honest" {
  set_time_limit(120s)
  (rows, cases_per_row) = each((100, 10), (300, 10), (100, 100))
  kinds: List<Kind> = [kind(0.95, 0.9, 0.3), kind(0.05, 0.1, 0.4)]
  score = World { rows, cases_per_row, kinds }.score()
  expect score.mean_reward().is_near(0.5, 0.03)
  expect score.reward_misses <= most_misses and score.gain_misses <= most_misses
}

test "the gain's interval stays honest where it's the old rules' rewards that seldom vary" {
  set_time_limit(120s)
  (rows, cases_per_row) = each((1, 300), (20, 15))
  shopper = each(kind(0.8, 0.0, 0.02), kind(0.8, 1.0, 0.98), kind(0.99, 1.0, 0.5))
  expect World { rows, cases_per_row, kinds: [shopper] }.score().gain_misses <= most_misses
}
