// Confidence intervals for an estimate.
//
// The usual interval, a few standard errors each way, only knows about the cases that agreed. It
// has no width if they all had the same reward, and can't tell that a kind of case was missed. So
// each end here also allows for one more agreeing customer, with a heavy weight and the most
// extreme reward on that side. The gain's also allow for one more for whom the old rules did
// something else, since those rewards can be just as rare. The allowance fades as the evidence
// grows.
import sorted
import ./due_intervals { bears_out_range }
import ./groups { Observation }
import ./options { Options }
import ./pool { Pool }
import ./report { Interval }
import ./rounding { whole_customers }
import ./sample { Sample }
import ./totals { Measure, Totals }

// What all the intervals in a report have in common.
pub data Yardstick {
  reward_range: Interval,
  standard_errors: F64,
  missed_cases: F64,  // How many times a missed case's move is allowed for, besides its error.
}

pub data Intervals { reward: Interval, gain: Interval }

// How far an estimate could move each way because of cases that the log happened to miss.
data Allowance { down: F64, up: F64 }

// How far some cases could move each side of the comparison toward an extreme reward.
data Reach { reward: F64 = 0.0, logged_reward: F64 = 0.0 }

// How far a case would move an estimate if it had an extreme reward.
data Stake {
  weighted: F64,  // If its draw had agreed, and so stood for others too.
  alone: F64,     // If it stood only for itself.
}

// What one or more cases would count for if they had agreed.
data Trial {
  distance: F64 = 0.0,          // From the extreme reward to the furthest of their guesses.
  share: F64 = 0.0,             // Their part of the estimate.
  share_per_weight: F64 = 0.0,  // Their part if each weighed 1.
}

// How far a case, or all of a customer's cases, pull each figure from where the others put it.
data Pull { reward: F64 = 0.0, gain: F64 = 0.0 }

pub fn Yardstick.new(reward_range: Interval, confidence: F64) -> Yardstick {
  errors = normal_half_width(confidence)

  // A reward that's due to turn up n times stays away with a chance of e^-n. So where it did, the
  // interval has to reach this many of them, which is 3 at 95% and 7 at 99.9%. That grows faster
  // than the standard errors do, and the missed cases make up the rest.
  unseen = -(1.0 - confidence).ln()
  Yardstick { reward_range, standard_errors: errors, missed_cases: max(1.0, unseen - errors) }
}

// Whether an estimate can go by the report's range of rewards. If that's only the log's own, it
// can't when it rests on so few customers that they may well all be on one side of their median.
// The log's other cases are no help, since another action or row may earn on quite another scale.
// For the same reason, light customers can't speak for a heavy one, so the count goes by the
// heaviest.
pub fn can_trust_range(pool: Pool, options: Options) -> Bool {
  claim result == bears_out_range(pool, options)

  if options.reward_range is not none { return true }
  customers = whole_customers(1.0 / pool.heaviest().part)
  0.5.pow(customers - 1.0) <= 1.0 - options.confidence
}

pub fn Yardstick.intervals(self, pool: Pool) -> Intervals {
  gain = pool.reward - pool.logged_reward
  (reward_error, gain_error) = standard_errors(pool)
  (low, high) = (reach_toward(@reward_range.low, pool), reach_toward(@reward_range.high, pool))
  reward_allowance = Allowance { down: low.reward, up: high.reward }

  // The gain falls if the table earns less, or if the old rules earn more.
  gain_allowance = Allowance {
    down: max(low.reward, high.logged_reward),
    up: max(high.reward, low.logged_reward),
  }

  span = @reward_range.high - @reward_range.low
  Intervals {
    reward: @around(pool.reward, reward_error, reward_allowance, @reward_range),
    gain: @around(gain, gain_error, gain_allowance, Interval { low: -span, high: span }),
  }
}

fn Yardstick.around(
  self,
  value: F64,
  error: F64,
  missed: Allowance,
  possible: Interval,
) -> Interval {
  Interval {
    low: max(possible.low, value - @margin(error, missed.down)),
    high: min(possible.high, value + @margin(error, missed.up)),
  }
}

// A missed case would both move the estimate and add to its error.
fn Yardstick.margin(self, error: F64, missed: F64) -> F64 {
  @missed_cases * missed + @standard_errors * error.hypot(missed)
}

// Returns the standard errors of the reward and of the gain, by the delta method: each is the root
// of the sum of the squares of how far each customer pulls it. The gain's pulls are taken case by
// case, so luck that the table shares with the old rules cancels.
fn standard_errors(pool: Pool) -> (F64, F64) {
  var pulls = Totals.of(pool, Pulls {}), reward_error = 0.0, gain_error = 0.0
  for row in pool.rows {
    for seen in row.observations {
      pull = pulls.collect(row, seen)
      reward_error = reward_error.hypot(pull.reward)
      gain_error = gain_error.hypot(pull.gain)
    }
  }

  (reward_error, gain_error)
}

data Pulls {}

Pulls is Measure {
  Amount = Pull
  zero = Pull {}

  fn plus(total: Pull, more: Pull) -> Pull {
    Pull { reward: total.reward + more.reward, gain: total.gain + more.gain }
  }

  inline fn of(self, pool: Pool, row: Sample, seen: Observation) -> Pull {
    case_share = row.share / row.size()
    guess = pool.guess_for(row, seen)
    reward = case_share * (guess - pool.reward) + pool.share_of(row, seen) * (seen.reward - guess)
    Pull { reward, gain: reward - case_share * (seen.reward - pool.logged_reward) }
  }
}

// Returns how far what the log may have missed could move an estimate toward an extreme reward.
// It's as far as any customer could, or a fluke would leave a narrow interval around its own
// reward. The rows are taken together, since they may all have missed the same kind of case.
fn reach_toward(extreme: F64, pool: Pool) -> Reach {
  reaches = Totals.of(pool, Reaches { extreme })
  missed = Totals.of(pool, MissedTogether { extreme })
  var most = 0.0, most_logged = 0.0, untried = List<Stake>()
  for row in pool.rows {
    for seen in row.observations {
      customer = reaches.get(row, seen)
      most = max(most, customer.reward)
      most_logged = max(most_logged, customer.logged_reward)
      if seen.agrees { continue }

      own = Trial.of(extreme, pool, row, seen)
      draw = if row.shares_luck(seen) { missed.get(row, seen) } else { own }
      weighted = draw.weighted(seen.chance)
      if weighted > most {
        untried.push(Stake { weighted, alone: own.alone(pool, row) })
      }
    }
  }

  Reach { reward: max(most, missable_stake(untried)), logged_reward: most_logged }
}

data Reaches { extreme: F64 }

Reaches is Measure {
  Amount = Reach
  zero = Reach {}

  fn plus(total: Reach, more: Reach) -> Reach {
    Reach {
      reward: total.reward + more.reward,
      logged_reward: total.logged_reward + more.logged_reward,
    }
  }

  inline fn of(self, pool: Pool, row: Sample, seen: Observation) -> Reach {
    Reach.of(Trial.of(@extreme, pool, row, seen), pool, row, seen)
  }
}

// Cases that share their luck are missed together.
data MissedTogether { extreme: F64 }

MissedTogether is Measure {
  Amount = Trial
  zero = Trial {}

  fn plus(total: Trial, more: Trial) -> Trial {
    Trial {
      distance: max(total.distance, more.distance),
      share: total.share + more.share,
      share_per_weight: total.share_per_weight + more.share_per_weight,
    }
  }

  inline fn of(self, pool: Pool, row: Sample, seen: Observation) -> Trial {
    if seen.agrees or not row.shares_luck(seen) { return Trial {} }
    Trial.of(@extreme, pool, row, seen)
  }
}

fn Trial.of(extreme: F64, pool: Pool, row: Sample, seen: Observation) -> Trial {
  share_per_weight = row.counted_cases / pool.counted_cases / row.total_weight
  Trial {
    distance: (extreme - pool.guess_for(row, seen)).abs(),
    share: share_per_weight / seen.chance,
    share_per_weight,
  }
}

// Returns how far these cases could move the estimate, if none were less likely than `chance`. That
// limit keeps a customer's one long shot from making their other cases look easy to miss.
fn Trial.weighted(self, chance: F64) -> F64 {
  @distance * min(1.0, min(@share, @share_per_weight / chance))
}

// Returns how far one case could move it, if it stood only for itself.
fn Trial.alone(self, pool: Pool, row: Sample) -> F64 {
  @distance * row.blend(@share_per_weight, 1.0 / pool.counted_cases)
}

// A case that agreed counts for its weight, and any other only for itself. So does every case in
// the old rules' reward, which isn't weighted.
fn Reach.of(own: Trial, pool: Pool, row: Sample, seen: Observation) -> Reach {
  weighted = own.weighted(seen.chance)
  Reach {
    reward: if seen.agrees { weighted } else { min(own.alone(pool, row), weighted) },
    logged_reward: if seen.chance < 1.0 { own.distance * (row.share / row.size()) } else { 0.0 },
  }
}

// If k cases each had at most one chance in k, they could easily all have been missed, so this is
// at least their stakes together. The smallest chance alone would overstate that, since one very
// unlikely case is still only one case.
fn missable_stake(take stakes: List<Stake>) -> F64 {
  sorted.sort_unstable(edit stakes, (a, b) => a.weighted > b.weighted)
  var together = 0.0, most = 0.0
  for stake in stakes {
    together += stake.alone
    most = max(most, min(together, stake.weighted))
  }

  most
}

// Returns the z for which a standard normal value is from -z to z with this probability.
fn normal_half_width(confidence: F64) -> F64 {
  var low = 0.0, high = 10.0  // No F64 below 1 is near enough to it to need more than 8.3.
  for _ in 0..64 {
    middle = (low + high) / 2.0
    if (middle / 2.0.sqrt()).erfc() > 1.0 - confidence { low = middle } else { high = middle }
  }

  high
}
