// Decides what the log can say about one row, or about several together.
import ./groups { Group, counts_of }
import ./options { Options }
import ./report { Estimate, Figure, Finding }
import ./sample { estimated_cases, mean_logged_reward, mean_reward, samples_of }
import ./uncertainty { Yardstick }
import ./warnings { effective_cases, warnings_for }

pub fn finding_for(groups: [Group], options: Options, yardstick: Yardstick?) -> Finding {
  counts = counts_of(groups)
  if counts.cases == 0 { return :no_evidence(:no_cases) }
  if counts.unsupported == counts.cases { return :no_evidence(:unsupported) }
  if counts.agreed == 0 { return :no_evidence(:never_tried) }

  estimate = estimate_for(groups, options, yardstick)
  if estimate.cases == counts.cases { :complete(estimate) } else { :partial(estimate) }
}

fn estimate_for(groups: [Group], options: Options, yardstick: Yardstick?) -> Estimate {
  samples = samples_of(groups)
  reward = mean_reward(samples)
  logged_reward = mean_logged_reward(samples)
  intervals = yardstick.map(known => known.intervals(samples))
  Estimate {
    cases: estimated_cases(groups),
    reward: Figure { value: reward, interval: intervals?.reward },
    logged_reward,
    gain: Figure { value: reward - logged_reward, interval: intervals?.gain },
    effective_cases: effective_cases(samples),
    warnings: warnings_for(samples, options.min_effective_cases),
  }
}
