// Decides what the log can say about one row, or about several together.
import ./groups { Group, counts_of }
import ./report { Estimate, Finding }
import ./sample { estimated_cases, mean_logged_reward, mean_reward, samples_of }

pub fn finding_for(groups: [Group]) -> Finding {
  counts = counts_of(groups)
  if counts.cases == 0 { return :no_evidence(:no_cases) }
  if counts.unsupported == counts.cases { return :no_evidence(:unsupported) }
  if counts.agreed == 0 { return :no_evidence(:never_tried) }

  estimate = estimate_for(groups)
  if estimate.cases == counts.cases { :complete(estimate) } else { :partial(estimate) }
}

fn estimate_for(groups: [Group]) -> Estimate {
  samples = samples_of(groups)
  reward = mean_reward(samples)
  logged_reward = mean_logged_reward(samples)
  Estimate { cases: estimated_cases(groups), reward, logged_reward, gain: reward - logged_reward }
}
