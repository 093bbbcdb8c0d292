// Rounding mustn't decide a figure that's exactly on a limit. Repeating a log that was drawn once
// leaves each figure where it was, but rounds it differently.
import random
import rule_replay { Case, Estimate, Options }
import ./drawn_logs { report_for }
import ./helpers {
  buyers, doubts_weights, estimates_in, interval_of, logged, named, overall_for, zero_to_ten,
}

fn with_own_names(log: [Case]) -> List<Case> {
  List.filled_by(log.size, at => named("{at}", log[at]))
}

fn times_over(log: [Case], times: Size) -> List<Case> {
  List.filled_by(log.size * times, at => log[at % log.size])
}

// The overall estimate of a default alone.
fn repeated(log: [Case], times: Size, options: Options) -> Estimate {
  overall_for(0, times_over(log, times), Options { ..options, drawn: :per_customer })
}

test "a heaviest share of just 2/11 counts as six customers, so there are intervals" {
  var log = with_own_names(List.filled_by(11, at => logged("any", 0.3, "coupon", F64(at % 2))))
  for edit case in log[..2] { case.customer = "ann" }
  interval = interval_of(repeated(log, each(1..=12), Options {}).reward)
  expect interval.low.is_near(0.057, 0.0005) and interval.high.is_near(0.887, 0.0005)
}

test "just 4.5 effective cases count as five" {
  log = buyers("any", 4, 0.6, "coupon", 4)
    + buyers("any", 1, 0.3, "coupon", 1)
    + buyers("any", 5, 0.6, "nothing", 0)
  options = Options { ..zero_to_ten, min_effective_cases: 5 }
  expect repeated(with_own_names(log), each(1..=12), options).warnings == []
}

fn nine_in_ten(coupons: Size) -> List<Case> {
  with_own_names(List.filled_by(400, at => {
    logged("any", 0.9, if at < coupons { "coupon" } else { "nothing" }, F64(at % 2 * 10))
  }))
}

test "weights that are off by just 5% aren't warned of" {
  times = each(1..=12)
  expect repeated(nine_in_ten(342), times, zero_to_ten).warnings == []
  expect repeated(nine_in_ten(341), times, zero_to_ten).warnings is [:weights_dont_add_up(_)]
}

// Returns the whole number nearest to a fraction, taking a half up.
fn nearest(top: Int, bottom: Int) -> Int { (2 * top + bottom) / (2 * bottom) }

// Each customer weighs 1 to 3 units, so whole numbers give the exact answers.
test "customers are counted as exact arithmetic would, with a half rounded up" (seed: Int) {
  var rng = random.new(seed), log = List<Case>()
  units = List.filled_by(3 + rng.below(6), _ => 1 + rng.below(3))
  chance = F64(1 + rng.below(99)) / 100.0
  for customer, weight in units {
    (visits, own_chance) = if rng.chance(0.5) {
      (weight, chance)
    } else {
      (1, chance / F64(weight))
    }

    visit = named("{customer}", logged("any", own_chance, "coupon", F64(customer)))
    log += List.filled(visits, visit)
  }

  effective = nearest(units.sum().pow(2), units.sum(weight => weight * weight))
  by_heaviest = nearest(units.sum(), units.max() else panic("there are no customers"))

  // This asks for just as many customers as there are by each count, or for one more.
  (more, times) = (each(0, 1), each(1, 3, 7))
  estimate = repeated(log, times, Options {
    min_effective_cases: effective + more,
    confidence: 1.0 - 0.5.pow(F64(by_heaviest + more - 1)),
  })

  expect estimate.warnings.any(warning => warning is :few_cases_dominate(_, _)) == (more == 1)
  expect (estimate.reward.interval is none) == (more == 1)
}

// Customers who came once, and all had the same chance of a coupon.
data Trial { percent: Int, cases: Size, coupons: Size }

// Each returns a number with the sign of how far the weights are past one of their limits.
fn Trial.past_five_percent(self) -> Int {
  20 * (100 * @coupons - @percent * @cases).abs() - @percent * @cases
}

fn Trial.past_three_deviations(self) -> Int {
  (100 * @coupons - @percent * @cases).pow(2) - 900 * @coupons * (100 - @percent)
}

fn Trial.excess(self) -> Int { min(@past_five_percent(), @past_three_deviations()) }

// Finds those that are just on one of the limits, and aren't within the other.
fn tied_trials() -> List<Trial> {
  var trials = List<Trial>()
  for percent in 6..100 by 6 {
    for cases in 2..=400 {
      for coupons in 2..=cases {
        trial = Trial { percent, cases, coupons }
        if trial.excess() == 0 { trials.push(trial) }
      }
    }
  }

  trials
}

test "the weights are doubted as exact arithmetic would, on either limit and next to it" {
  ties = tied_trials()
  expect ties.any(tie => tie.past_five_percent() == 0)
  expect ties.any(tie => tie.past_three_deviations() == 0)
  for tie in ties {
    for coupons in tie.coupons - 1..=min(tie.coupons + 1, tie.cases) {
      chance = F64(tie.percent) / 100.0
      log = with_own_names(
        buyers("any", coupons, chance, "coupon", 0)
          + buyers("any", tie.cases - coupons, chance, "nothing", 0)
      )

      for times in [1, 2, 3, 7] {
        expect doubts_weights(repeated(log, times, Options {}))
          == (Trial { ..tie, coupons }.excess() > 0)
      }
    }
  }
}

// A few customers with simple chances and rewards, in up to six rows, often land on a limit.
fn draw_small_log(edit rng: random.Rng) -> List<Case> {
  (customers, rows) = (2 + rng.below(12), 1 + rng.below(6))
  chance = [0.1, 0.3, 0.35, 0.45][rng.below(4)]
  List.filled_by(rng.below(20), _ => {
    action = if rng.chance(0.8) { "coupon" } else { "nothing" }
    case = logged("{rng.below(rows)}", chance * F64(1 + rng.below(2)), action, F64(rng.below(2)))
    named("{rng.below(customers)}", case)
  })
}

// Says which intervals and warnings an estimate has, without their figures.
fn verdicts_in(estimate: Estimate) -> List<Text> {
  [estimate.reward, estimate.gain].map(figure => "interval: {figure.interval is not none}")
    + estimate.warnings.map(warning => copy "{warning}".cut('(').0)
}

test "drawn once, repeating a log adds or removes no interval or warning" (seed: Int) {
  var rng = random.new(seed)
  log = draw_small_log(edit rng)
  options = Options {
    min_effective_cases: rng.below(6),
    confidence: [0.5, 0.75, 0.875, 0.95][rng.below(4)],
    weight_cap: each(none, some(3.0)),
    drawn: :per_customer,
  }

  expect estimates_in(report_for(times_over(log, each(2..=12)), options)).map(verdicts_in)
    == estimates_in(report_for(log, options)).map(verdicts_in)
}

test "a figure that's a hundred-millionth past a limit isn't taken to be on it" {
  uneven = buyers("any", 4, 0.6, "coupon", 0) + buyers("any", 1, 0.3 * (1.0 - 1e-8), "coupon", 0)
  expect overall_for(0, uneven, Options { min_effective_cases: 5 }).warnings
    is [:few_cases_dominate(4, _), ..]

  short = buyers("any", 342, 0.9 * (1.0 + 1e-8), "coupon", 0) + buyers("any", 58, 0.9, "nothing", 0)
  expect overall_for(0, short).warnings is [:weights_dont_add_up(_)]
}
