// Scores the estimates of many drawn logs against the odds that the logs were drawn with.
import rule_replay { Estimate }
import ./helpers { doubts_weights, holds, width_of }

pub data Score {
  logs: Int = 0,
  reward_misses: Int = 0,
  gain_misses: Int = 0,
  weights_doubted: Int = 0,
  total_reward: F64 = 0.0,
  total_width: F64 = 0.0,
}

// The estimate has to have both of its intervals.
pub fn Score.add(edit self, estimate: Estimate, true_reward: F64, true_gain: F64) {
  @logs += 1
  @total_reward += estimate.reward.value
  @total_width += width_of(estimate.reward)
  if not holds(estimate.reward, true_reward) { @reward_misses += 1 }
  if not holds(estimate.gain, true_gain) { @gain_misses += 1 }
  if doubts_weights(estimate) { @weights_doubted += 1 }
}

pub fn Score.mean_reward(self) -> F64 { @total_reward / F64(@logs) }
pub fn Score.mean_width(self) -> F64 { @total_width / F64(@logs) }

// Each returns a fraction of the logs.
pub fn Score.rewards_held(self) -> F64 { F64(@logs - @reward_misses) / F64(@logs) }
pub fn Score.gains_held(self) -> F64 { F64(@logs - @gain_misses) / F64(@logs) }
pub fn Score.doubted(self) -> F64 { F64(@weights_doubted) / F64(@logs) }
