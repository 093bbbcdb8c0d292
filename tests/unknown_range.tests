// Draws many logs whose rewards are amounts, and gives no reward_range. The old rules' rewards
// needn't say anything about what the proposed action earns.
import random
import rule_replay { Case, Estimate, Interval, evaluate }
import ./helpers { coupons_for_all, estimate_in, holds, logged }

// A row's rewards are spread evenly over one range with a coupon, and over another without.
data Store { coupon_chance: F64, with_coupon: Interval, without: Interval }

const cases_per_store = 100

fn Store.visit(self, tier: Str, edit rng: random.Rng) -> Case {
  is_given = rng.chance(@coupon_chance)
  range = if is_given { @with_coupon } else { @without }
  reward = range.low + (range.high - range.low) * rng.float()
  logged(tier, @coupon_chance, if is_given { "coupon" } else { "nothing" }, reward)
}

fn middle(range: Interval) -> F64 { (range.low + range.high) / 2.0 }

// How the intervals of one row, or of the whole, did over many logs.
data Score { given: Int = 0, reward_misses: Int = 0, gain_misses: Int = 0 }

fn Score.add(edit self, estimate: Estimate, stores: [Store]) {
  if estimate.reward.interval is none { return }
  reward = stores.sum(store => middle(store.with_coupon)) / F64(stores.size)
  gain = stores.sum(store => {
    (1.0 - store.coupon_chance) * (middle(store.with_coupon) - middle(store.without))
  })

  @given += 1
  if not holds(estimate.reward, reward) { @reward_misses += 1 }
  if not holds(estimate.gain, gain / F64(stores.size)) { @gain_misses += 1 }
}

// Allows the misses that 95% does, and three standard deviations more.
fn Score.expect_honest(self) {
  expected = F64(@given) * 0.05
  expect F64(max(@reward_misses, @gain_misses)) <= expected + 3.0 * (expected * 0.95).sqrt()
}

const trials = 200

// Returns the scores of the first store's row, and of the whole.
fn scores_for(stores: [Store]) -> (Score, Score) {
  var rng = random.new(1), first = Score {}, overall = Score {}
  for _ in 0..trials {
    var log = List<Case>()
    for row, store in stores {
      for _ in 0..cases_per_store { log.push(store.visit("{row}", edit rng)) }
    }

    report = evaluate(coupons_for_all(stores.size), log)
    if report.rows[0].finding is :no_evidence(_) { continue }
    first.add(estimate_in(report.rows[0].finding), stores[..1])
    overall.add(estimate_in(report.finding), stores)
  }

  (first, overall)
}

const wide = Interval { low: 0.0, high: 20.0 }
const low_and_narrow = Interval { low: 0.0, high: 1.0 }
const central_and_narrow = Interval { low: 8.0, high: 9.0 }

test "an interval that's given is honest, however few cases agreed and whatever the others earned" {
  set_time_limit(120s)
  store = Store {
    coupon_chance: each(0.01, 0.03, 0.08, 0.5),
    with_coupon: wide,
    without: each(low_and_narrow, central_and_narrow, wide),
  }

  // Nor does a row where coupons were well tried show what they earn in another.
  well_tried = Store { coupon_chance: 0.5, with_coupon: store.without, without: store.without }
  (first, overall) = if each(false, true) {
    scores_for([store, well_tried])
  } else {
    scores_for([store])
  }

  first.expect_honest()
  overall.expect_honest()
  if store.coupon_chance == 0.5 { expect first.given == trials and overall.given == trials }
}
