// Draws many logs for tables like real ones: a few large rows and many small ones, with different
// odds and rewards, some unsupported cases and some rows that go untried. The true answers come
// from the shoppers' odds, and owe nothing to the package's formulas.
import random
import rule_replay { Case, Estimate, Options, evaluate }
import ./helpers {
  Kind, coupons_for_all, doubts_weights, estimate_in, holds, kind, width_of, zero_to_one,
}

// A row of the table. Each of its shoppers is of any of the kinds, with even odds.
data Store { cases: Size, kinds: List<Kind> }

fn stores(count: Size, cases: Size, kinds: [Kind]) -> List<Store> {
  List.filled(count, Store { cases, kinds })
}

// Totals over the cases that an estimate should speak for.
data Truth {
  cases: Int,
  reward: F64,
  gain: F64,
  without_coupon: F64,    // How many usually get no coupon.
  without_if_tried: F64,  // How many get none on the days when their row has evidence.
}

// Returns what coupons for all would earn from a row's shoppers, on average, and how much more that
// is than the old rules earn on the days when they give this row some evidence.
fn truth_for(shoppers: [Kind]) -> Truth {
  supported = shoppers.filter(shopper => shopper.coupon_chance > 0.0)
  var chance_of_none = 1.0
  for shopper in supported { chance_of_none *= 1.0 - shopper.coupon_chance }
  Truth {
    cases: supported.size,
    reward: supported.sum(shopper => shopper.buys_with),
    gain: supported.sum(shopper => {
      goes_without = 1.0 - shopper.coupon_chance / (1.0 - chance_of_none)
      goes_without * (shopper.buys_with - shopper.buys_without)
    }),
    without_coupon: supported.sum(shopper => 1.0 - shopper.coupon_chance),
    without_if_tried: supported.sum(
      shopper => 1.0 - shopper.coupon_chance / (1.0 - chance_of_none)
    ),
  }
}

// Returns a log, and the truth for each row in which a coupon was given.
fn draw_log_and_truths(world: [Store], edit rng: random.Rng) -> (List<Case>, Map<Int, Truth>) {
  var log = List<Case>(), truths = Map<Int, Truth>()
  for row, store in world {
    var shoppers = List<Kind>(), is_tried = false
    for _ in 0..store.cases {
      shopper = store.kinds[rng.below(store.kinds.size)]
      case = shopper.visit("{row}", edit rng)
      if case.action == "coupon" { is_tried = true }
      shoppers.push(shopper)
      log.push(case)
    }

    if is_tried { truths[row] = truth_for(shoppers) }
  }

  (log, truths)
}

fn total_of(truths: [Truth]) -> Truth {
  Truth {
    cases: truths.sum(truth => truth.cases),
    reward: truths.sum(truth => truth.reward),
    gain: truths.sum(truth => truth.gain),
    without_coupon: truths.sum(truth => truth.without_coupon),
    without_if_tried: truths.sum(truth => truth.without_if_tried),
  }
}

// How one estimate did. A gain that has shrunk has no interval to score.
data Outcome { holds_reward: Bool, holds_gain: Bool?, error: F64, width: F64 }

fn outcome_of(estimate: Estimate, truth: Truth, leaves_out_rows: Bool = false) -> Outcome {
  has_shrunk = leaves_out_rows and truth.without_if_tried < 0.95 * truth.without_coupon
  expect estimate.cases == truth.cases and (estimate.gain.interval is none) == has_shrunk
  reward = truth.reward / F64(truth.cases)
  Outcome {
    holds_reward: holds(estimate.reward, reward),
    holds_gain: if has_shrunk { none } else { holds(estimate.gain, truth.gain / F64(truth.cases)) },
    error: (estimate.capping?.uncapped_reward else estimate.reward.value) - reward,
    width: width_of(estimate.reward),
  }
}

data Trials {
  overall: List<Outcome> = [],
  rows: List<List<Outcome>>,
  partial: Int = 0,
  capped: Int = 0,
  doubted: Int = 0,
}

const trials = 200

fn run_trials(world: [Store], options: Options = zero_to_one) -> Trials {
  rules = coupons_for_all(world.size)
  var rng = random.new(1), run = Trials { rows: List.filled(world.size, List<Outcome>()) }
  for _ in 0..trials {
    (log, truths) = draw_log_and_truths(world, edit rng)
    if truths.is_empty() { continue }

    report = evaluate(rules, log, options)
    overall = estimate_in(report.finding)
    leaves_out_rows = report.rows.any(row => row.finding == :no_evidence(:never_tried))
    run.overall.push(outcome_of(overall, total_of(truths.values()), leaves_out_rows))
    if report.finding is :partial(_) { run.partial += 1 }
    if overall.capping is not none { run.capped += 1 }
    if doubts_weights(overall) { run.doubted += 1 }
    for row, truth in truths {
      estimate = estimate_in(report.rows[row].finding)
      if options.reward_range is none and estimate.reward.interval is none {
        expect report.rows[row].counts.agreed < 6
        continue
      }

      run.rows[row].push(outcome_of(estimate, truth))
    }
  }

  run
}

// Allows the misses that the confidence does, and some standard deviations more.
fn expect_honest(outcomes: [Outcome], confidence: F64, deviations: F64) {
  for hits in [
    outcomes.map(outcome => outcome.holds_reward),
    outcomes.filter_map(outcome => outcome.holds_gain),
  ] {
    expected = F64(hits.size) * (1.0 - confidence)
    most_misses = expected + deviations * (expected * confidence).sqrt()
    expect F64(hits.count(is_hit => not is_hit)) <= most_misses
  }
}

fn Trials.expect_honest(self, confidence: F64 = 0.95) {
  expect_honest(@overall, confidence, 2.0)

  // There are many rows, so one of them will be two deviations out by luck.
  for row in @rows { expect_honest(row, confidence, 4.0) }
}

fn Trials.mean(self, amount: fn(Outcome) -> F64) -> F64 {
  @overall.sum(amount) / F64(@overall.size)
}

// The error that the overall estimate really makes, as a standard deviation around the truth.
fn Trials.typical_error(self) -> F64 { @mean(outcome => outcome.error.powi(2)).sqrt() }

// Allows the mean error to be three of its standard errors from 0.
fn Trials.expect_centered(self) {
  expect @mean(outcome => outcome.error).abs() <= 3.0 * @typical_error() / F64(@overall.size).sqrt()
}

// Staff could never get a coupon, and earn far more than anyone else.
const staff = kind(0.0, 1.0, 0.95)

// In most rows, the old rules favored the shoppers who buy most.
fn long_tail() -> List<Store> {
  stores(1, 600, [kind(0.8, 0.7, 0.5), kind(0.3, 0.2, 0.3), staff])
    + stores(1, 300, [kind(0.5, 0.1, 0.2)])
    + stores(5, 40, [kind(0.9, 0.9, 0.4), kind(0.15, 0.3, 0.1)])
    + stores(30, 8, [kind(0.7, 0.8, 0.6), kind(0.1, 0.2, 0.2), staff])
    + stores(40, 2, [kind(0.3, 0.5, 0.1)])
    + stores(2, 20, [staff])
}

// The large row was well tried and earns little. The small ones earn a lot, and most go untried.
fn untried_tail() -> List<Store> {
  stores(1, 500, [kind(0.9, 0.1, 0.3)])
    + stores(60, 10, [kind(0.04, 0.9, 0.2)])
    + stores(20, 5, [kind(0.2, 0.6, 0.6), kind(0.02, 0.9, 0.1), staff])
}

// It's the large rows that are thin, and the small ones that were well tried.
fn thin_head() -> List<Store> {
  stores(1, 500, [kind(0.03, 0.8, 0.3), staff])
    + stores(1, 300, [kind(0.6, 0.2, 0.2), kind(0.02, 0.9, 0.5)])
    + stores(60, 5, [kind(0.9, 0.2, 0.4)])
}

// The old rules favored the keen in half of the small rows, and the idle in the rest.
fn opposite_tails() -> List<Store> {
  stores(2, 200, [kind(0.5, 0.5, 0.4), staff])
    + stores(40, 12, [kind(0.9, 0.9, 0.5), kind(0.1, 0.4, 0.1)])
    + stores(40, 4, [kind(0.9, 0.1, 0.1), kind(0.2, 0.6, 0.5)])
}

test "a partial estimate of an uneven table centers on the truth, and its intervals are honest" {
  set_time_limit(120s)
  (world, most_slack) =
    each((long_tail(), 1.4), (opposite_tails(), 1.4), (thin_head(), 1.7), (untried_tail(), 2.2))

  run = run_trials(world)
  expect run.partial == trials
  expect run.overall.all(outcome => (outcome.holds_gain is none) == (world == untried_tail()))
  run.expect_centered()
  run.expect_honest()

  // An interval that held everything would be honest too. The thinner the evidence, the more it
  // may exceed the width that the real errors call for.
  expect run.mean(outcome => outcome.width) <= most_slack * 2.0 * 1.96 * run.typical_error()
}

test "the true probabilities of a well-tried uneven table are seldom doubted" {
  set_time_limit(120s)
  expect run_trials(each(long_tail(), opposite_tails())).doubted <= trials / 50
}

test "intervals are honest at a lower confidence, where a narrow one has more chances to miss" {
  set_time_limit(120s)
  world = each(long_tail(), opposite_tails())
  run_trials(world, Options { ..zero_to_one, confidence: 0.6 }).expect_honest(0.6)
}

test "under a cap, intervals stay honest, and the uncapped estimate still centers on the truth" {
  set_time_limit(120s)
  (world, weight_cap) = each((long_tail(), 2.0), (untried_tail(), 5.0), (thin_head(), 10.0))
  run = run_trials(world, Options { ..zero_to_one, weight_cap })
  expect run.capped == trials
  run.expect_centered()
  run.expect_honest()
}

test "with no reward_range, the log's own range gives honest intervals too" {
  set_time_limit(120s)
  run_trials(untried_tail(), Options {}).expect_honest()
}
