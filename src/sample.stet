// Reweights a row's cases, so that those which agree with the table stand for them all.
import math
import ./groups { Group, Observation }

// The supported cases of a row, at least one of which agrees with the table.
pub data Sample {
  observations: [Observation],
  cap: F64?,
  share: F64,  // The row's part of all the cases that are being estimated.
  total_weight: F64,
  reward: F64,         // The weighted mean of the cases that agree.
  logged_reward: F64,  // The plain mean of all the cases.
}

// Returns a sample for each row that has evidence.
pub fn samples_of(groups: [Group], cap: F64?) -> List<Sample> {
  cases = estimated_cases(groups)
  var samples = List<Sample>()
  for group in groups {
    if group.has_evidence() { samples.push(Sample.of(group.observations, cap, cases)) }
  }

  samples
}

// Counts the cases that an estimate for these rows speaks for.
pub fn estimated_cases(groups: [Group]) -> Size { groups.sum(group => group.covered()) }

fn Sample.of(observations: [Observation], cap: F64?, all_cases: Size) -> Sample {
  size = F64(observations.size)
  total_weight = math.sum_of(observations, seen => seen.capped_weight(cap))
  Sample {
    observations,
    cap,
    share: size / F64(all_cases),
    total_weight,
    // Dividing by the weights, and not by the size, keeps this among the rewards that were seen.
    reward: math.sum_of(observations, seen => seen.capped_weight(cap) * seen.reward) / total_weight,
    logged_reward: math.sum_of(observations, seen => seen.reward) / size,
  }
}

// Returns a case's part of the whole estimate. The parts of all the samples' cases add up to 1.
pub fn Sample.share_of(self, seen: Observation) -> F64 {
  @share * (seen.capped_weight(@cap) / @total_weight)
}

// Each row counts for its number of cases, however often the log happened to agree with it.
pub fn mean_reward(samples: [Sample]) -> F64 { samples.sum(row => row.share * row.reward) }

pub fn mean_logged_reward(samples: [Sample]) -> F64 {
  samples.sum(row => row.share * row.logged_reward)
}
