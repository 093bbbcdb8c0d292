// Chooses how many decimal places a report is printed with.
//
// Each estimate has a finest detail that a reader could go by, which is mostly an interval's width.
// A group of columns has enough places to show two digits of every such detail, or six if it has no
// intervals to say how many matter. The rewards and gains have more, up to six, if the largest
// reward needs them to show two digits.
import ./report { Estimate }

// How many digits follow the decimal point. `to_fixed` writes at most 100.
pub type Places = Int where 0 <= it <= 100

// The places of each group of columns. The notes go by the rewards'.
pub data Decimals { rewards: Places, projected: Places }

// The size of the least thing that an estimate's figures should show.
data Detail { size: F64, is_interval: Bool }

pub fn Decimals.of(estimates: [Estimate]) -> Decimals {
  Decimals {
    rewards: max(places_to_show(estimates.map(reward_detail)), places_for_largest(estimates)),
    projected: places_to_show(estimates.filter_map(projected_detail)),
  }
}

fn places_to_show(details: [Detail]) -> Places {
  digits = if details.any(detail => detail.is_interval) { 2.0 } else { 6.0 }
  finest = details.map(detail => detail.size).filter(size => size > 0.0).min() else return 0
  (digits - 1.0 - finest.log10().floor()).to_int_clamped(0, 100)
}

fn places_for_largest(estimates: [Estimate]) -> Places {
  largest = estimates.map(larger_reward).filter(reward => reward > 0.0).max() else return 0

  // From 0.995, a number's two digits are those of 1.0.
  (1.0 - (largest / 0.995).log10().floor()).to_int_clamped(0, 6)
}

// It's the narrower interval's width, and the gain's is far narrower if the table changes little.
// With no intervals, it's the larger reward.
fn reward_detail(estimate: Estimate) -> Detail {
  reward = estimate.reward.interval
    else return Detail { size: larger_reward(estimate), is_interval: false }

  gain = estimate.gain.interval else reward
  Detail { size: min(reward.high - reward.low, gain.high - gain.low), is_interval: true }
}

// It's the interval's width. With none, the gain's own size won't do, since it may be only what's
// left by rounding.
fn projected_detail(estimate: Estimate) -> Detail? {
  projection = try estimate.projection
  if projection.gain.interval is some(interval) {
    Detail { size: interval.high - interval.low, is_interval: true }
  } else {
    Detail { size: reward_detail(estimate).size * projection.cases, is_interval: false }
  }
}

fn larger_reward(estimate: Estimate) -> F64 {
  max(estimate.reward.value.abs(), estimate.logged_reward.abs())
}
