// Random logs and options, for the tests of rules that hold whatever the formulas.
import random
import rule_replay { Case, Drawn, Options, Report, evaluate }
import ./helpers { coupons_for_all, logged, named, zero_to_one }

const rows = 6
const chances = [0.0, 1e-9, 0.013, 0.1, 0.3, 0.7, 0.99, 1.0]

// Every case names one of up to this many customers. Their chances and actions vary from case to
// case, and in some logs the probabilities are wrong.
pub fn draw_named_log(seed: Int, most_customers: Size) -> List<Case> {
  var rng = random.new(seed), log = List<Case>()
  (customers, is_honest) = (1 + rng.below(most_customers), rng.chance(0.5))
  for _ in 0..rng.below(200) {
    chance = chances[rng.below(chances.size)]
    is_given = rng.chance(if is_honest or chance == 0.0 { chance } else { max(chance, 0.5) })
    tier = min(rng.below(rows + 1), rng.below(rows + 1))
    case =
      logged("{tier}", chance, if is_given { "coupon" } else { "nothing" }, rng.float().powi(6))
    log.push(named("{rng.below(customers)}", case))
  }

  log
}

pub fn any_options(drawn: Drawn) -> Options {
  Options {
    reward_range: each(none, zero_to_one.reward_range),
    weight_cap: each(none, some(3.0)),
    min_effective_cases: each(0, 30),
    drawn,
    expected_cases: each(none, some(1000)),
  }
}

pub fn report_for(log: [Case], options: Options) -> Report {
  evaluate(coupons_for_all(rows), log, options)
}
