// Confidence intervals for an estimate.
//
// The usual interval, a few standard errors each way, only knows about the cases that agreed. It
// has no width if they all had the same reward, and can't tell that a kind of case was missed. So
// each end here also allows for one more agreeing case in each row, with a heavy weight and the
// most extreme reward on that side. The allowance fades as the evidence grows.
import ./groups { Observation }
import ./pool { Pool }
import ./report { Interval }
import ./sample { Sample }

// What all the intervals in a report have in common.
pub data Yardstick { reward_range: Interval, standard_errors: F64 }

pub data Intervals { reward: Interval, gain: Interval }

// How far an estimate could move each way because of cases that the log happened to miss.
data Allowance { down: F64, up: F64 }

pub fn Yardstick.new(reward_range: Interval, confidence: F64) -> Yardstick {
  Yardstick { reward_range, standard_errors: normal_half_width(confidence) }
}

// Whether the lowest and highest of a log's rewards can be taken as the range of rewards. They
// can't if they're equal, or if there are so few that they may well all be on one side of the
// median.
pub fn shows_range(seen: Interval, cases: Size, confidence: F64) -> Bool {
  seen.low < seen.high and 0.5.pow(F64(cases - 1)) <= 1.0 - confidence
}

pub fn Yardstick.intervals(self, pool: Pool) -> Intervals {
  gain = pool.reward - pool.logged_reward
  (reward_error, gain_error) = standard_errors(pool)
  allowance = allowance_for(pool.rows, @reward_range)
  span = @reward_range.high - @reward_range.low
  Intervals {
    reward: @around(pool.reward, reward_error, allowance, @reward_range),
    gain: @around(gain, gain_error, allowance, Interval { low: -span, high: span }),
  }
}

// A missed case would both move the estimate and add to its error.
fn Yardstick.around(
  self,
  value: F64,
  error: F64,
  missed: Allowance,
  possible: Interval,
) -> Interval {
  Interval {
    low: max(possible.low, value - missed.down - @standard_errors * error.hypot(missed.down)),
    high: min(possible.high, value + missed.up + @standard_errors * error.hypot(missed.up)),
  }
}

// Returns the standard errors of the reward and of the gain, by the delta method: each is the root
// of the sum of the squares of how far each case pulls it. The gain's are taken case by case, so
// luck that the table shares with the old rules cancels.
fn standard_errors(pool: Pool) -> (F64, F64) {
  var reward_error = 0.0, gain_error = 0.0
  for row in pool.rows {
    case_share = row.share / row.size()
    for seen in row.observations {
      guess = pool.guess_for(row, seen)
      pull = case_share * (guess - pool.reward) + pool.share_of(row, seen) * (seen.reward - guess)
      reward_error = reward_error.hypot(pull)
      gain_error = gain_error.hypot(pull - case_share * (seen.reward - pool.logged_reward))
    }
  }

  (reward_error, gain_error)
}

// Rows miss cases independently, so their allowances add up as errors do.
fn allowance_for(samples: [Sample], reward_range: Interval) -> Allowance {
  var down = 0.0, up = 0.0
  for row in samples {
    share = row.share * min(1.0, missable_weight(row.observations) / row.total_weight)
    down = down.hypot(share * (row.reward - reward_range.low))
    up = up.hypot(share * (reward_range.high - row.reward))
  }

  Allowance { down, up }
}

// Returns the weight of the case that the log may have missed. It's as heavy as any that agreed, or
// a fluke would leave a narrow interval around its own reward. And if k cases each had at most one
// chance in k, they could easily all have been missed, so it's at least k. The smallest chance
// alone would overstate that, since one very unlikely case is still only one case.
fn missable_weight(observations: [Observation]) -> F64 {
  var chances = observations.map(seen => seen.chance), most = 0.0
  for seen in observations { most = max(most, seen.weight()) }

  chances.sort()
  for rank, chance in chances { most = max(most, min(F64(rank + 1), 1.0 / chance)) }
  most
}

// Returns the z for which a standard normal value is from -z to z with this probability.
fn normal_half_width(confidence: F64) -> F64 {
  var low = 0.0, high = 10.0  // No F64 below 1 is near enough to it to need more than 8.3.
  for _ in 0..64 {
    middle = (low + high) / 2.0
    if (middle / 2.0.sqrt()).erfc() > 1.0 - confidence { low = middle } else { high = middle }
  }

  high
}
