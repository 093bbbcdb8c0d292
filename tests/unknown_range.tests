// Draws many logs whose rewards are amounts, and gives no reward_range. The old rules' rewards
// needn't say anything about what the proposed action earns.
import random
import rule_replay { Case, Estimate, Interval, evaluate }
import ./helpers { coupons_for_all, estimate_in, logged }
import ./scores { Score }

// A row's rewards are spread evenly over one range with a coupon, and over another without.
data Store { coupon_chance: F64, with_coupon: Interval, without: Interval }

const cases_per_store = 100

fn Store.visit(self, tier: Str, edit rng: random.Rng) -> Case {
  is_given = rng.chance(@coupon_chance)
  range = if is_given { @with_coupon } else { @without }
  reward = range.low + (range.high - range.low) * rng.float()
  logged(tier, @coupon_chance, if is_given { "coupon" } else { "nothing" }, reward)
}

fn middle(range: Interval) -> F64 { (range.low + range.high) / 2.0 }

// Only an estimate that was given intervals is scored.
fn score_if_given(edit score: Score, estimate: Estimate, stores: [Store]) {
  if estimate.reward.interval is none { return }
  reward = stores.sum(store => middle(store.with_coupon)) / F64(stores.size)
  gain = stores.sum(store => {
    (1.0 - store.coupon_chance) * (middle(store.with_coupon) - middle(store.without))
  })

  score.add(estimate, reward, gain / F64(stores.size))
}

// Allows the misses that 95% does, and three standard deviations more.
fn expect_honest(score: Score) {
  (expected, misses) = (F64(score.logs) * 0.05, max(score.reward_misses, score.gain_misses))
  expect F64(misses) <= expected + 3.0 * (expected * 0.95).sqrt()
}

const trials = 200

// Returns the scores of the first store's row, and of the whole.
fn scores_for(stores: [Store]) -> (Score, Score) {
  var rng = random.new(1), first = Score {}, overall = Score {}
  for _ in 0..trials {
    var log = List<Case>()
    for row, store in stores {
      for _ in 0..cases_per_store { log.push(store.visit("{row}", edit rng)) }
    }

    report = evaluate(coupons_for_all(stores.size), log)
    if report.rows[0].finding is :no_evidence(_) { continue }
    score_if_given(edit first, estimate_in(report.rows[0].finding), stores[..1])
    score_if_given(edit overall, estimate_in(report.finding), stores)
  }

  (first, overall)
}

const wide = Interval { low: 0.0, high: 20.0 }
const low_and_narrow = Interval { low: 0.0, high: 1.0 }
const central_and_narrow = Interval { low: 8.0, high: 9.0 }

test "an interval that's given is honest, however few cases agreed and whatever the others earned" {
  set_time_limit(120s)
  store = Store {
    coupon_chance: each(0.01, 0.03, 0.08, 0.5),
    with_coupon: wide,
    without: each(low_and_narrow, central_and_narrow, wide),
  }

  // Nor does a row where coupons were well tried show what they earn in another.
  well_tried = Store { coupon_chance: 0.5, with_coupon: store.without, without: store.without }
  (first, overall) = if each(false, true) {
    scores_for([store, well_tried])
  } else {
    scores_for([store])
  }

  expect_honest(first)
  expect_honest(overall)
  if store.coupon_chance == 0.5 { expect first.logs == trials and overall.logs == trials }
}
