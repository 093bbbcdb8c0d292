// Decides what the log can say about one row, or about several together.
import ./due_intervals { has_due_intervals }
import ./groups { Group, capped_cases, counts_of }
import ./options { Options }
import ./pool { Pool }
import ./promises { capping_in, disclosed, names_cap, owns_up, projects, warns_if_thin }
import ./report { Capping, Estimate, Figure, Finding, Interval, Projection }
import ./sample { estimated_cases }
import ./uncertainty { Yardstick, can_trust_range }
import ./warnings { doubts_about, harmful_shrinkage }

// `refused` counts the cases that are in none of these rows, but that a complete estimate would
// have to speak for. `names` has those of the whole log's customers, and `offered` counts all of
// its cases, refused ones too.
pub fn finding_for(
  groups: [Group],
  names: Set<Text>,
  offered: Size,
  refused: Size,
  options: Options,
  yardstick: Yardstick?,
) -> Finding {
  claim owns_up(result, counts_of(groups), estimated_cases(groups), refused)
  claim warns_if_thin(result, options.min_effective_cases)
  claim has_due_intervals(result, groups, yardstick?.reward_range, options)
  claim disclosed(result) == groups.flat_map(group => group.capped(options.weight_cap))
  claim names_cap(capping_in(result), options.weight_cap)
  claim projects(result, offered, options.expected_cases)

  counts = counts_of(groups)
  if counts.cases == 0 { return :no_evidence(:no_cases) }
  if counts.unsupported == counts.cases { return :no_evidence(:unsupported) }
  if counts.agreed == 0 { return :no_evidence(:never_tried) }

  estimate = estimate_for(groups, names, offered, options, yardstick)
  if estimate.cases == counts.cases and refused == 0 {
    :complete(estimate)
  } else {
    :partial(estimate)
  }
}

fn estimate_for(
  groups: [Group],
  names: Set<Text>,
  offered: Size,
  options: Options,
  yardstick: Yardstick?,
) -> Estimate {
  claim result.cases == estimated_cases(groups)
  claim warns_if_thin(:complete(result), options.min_effective_cases)
  claim has_due_intervals(:complete(result), groups, yardstick?.reward_range, options)
  claim (result.capping?.cases else [])
    == groups.flat_map(group => group.capped(options.weight_cap))
  claim names_cap(result.capping, options.weight_cap)
  claim projects(:complete(result), offered, options.expected_cases)

  range = yardstick?.reward_range
  uncapped = Pool.of(groups, none, options.drawn, range)
  capped = options.weight_cap.map(cap => Pool.of(groups, cap, options.drawn, range))
  pool = capped else uncapped

  // Capped weights would give a narrower interval around a biased value, and so a false confidence.
  intervals = if yardstick is some(known) and can_trust_range(uncapped, options) {
    some(known.intervals(uncapped))
  } else {
    none
  }

  // A gain's interval would shrink with it, and be narrowest when none of the gain is left.
  shrinkage = harmful_shrinkage(groups, uncapped)
  gain_interval = if shrinkage is none { intervals?.gain } else { none }
  effective = pool.effective_cases()
  doubts = doubts_about(pool, uncapped, effective, shrinkage, options.min_effective_cases)
  cases = estimated_cases(groups)
  gain = figure(pool.reward - pool.logged_reward, gain_interval)

  Estimate {
    cases,
    reward: figure(pool.reward, intervals?.reward),
    logged_reward: pool.logged_reward,
    gain,
    effective_cases: effective,
    warnings: doubts.warnings,
    capping: capping_of(groups, options.weight_cap, uncapped),
    dominant_customer: doubts.dominant_customer.map(number => copy names.key_at(Int(number))),
    projection: options.expected_cases.map(expected => project(gain, cases, offered, expected)),
  }
}

// Stretches the interval to reach the value, which a cap may have moved out of it.
fn figure(value: F64, interval: Interval?) -> Figure {
  Figure { value, interval: interval.map(known => known.including(value)) }
}

// It goes by the cases that an estimate covers, and not by all of its rows' cases, since it mustn't
// speak for those that were refused, or that the log has no evidence for.
fn project(gain: Figure, covered: Size, offered: Size, expected: Int) -> Projection {
  // It never speaks for more cases than are expected, rounding aside, or turns a loss into a gain.
  spec is_sound = 0 < covered <= offered and expected >= 1
  claim if is_sound { 0.0 < result.cases <= F64(expected) * 1.000001 }
  claim if is_sound and result.gain.value > 0.0 { gain.value > 0.0 }

  cases = F64(expected) * (F64(covered) / F64(offered))
  interval = gain.interval.map(ends => Interval { low: ends.low * cases, high: ends.high * cases })
  Projection { cases, gain: Figure { value: gain.value * cases, interval } }
}

fn capping_of(groups: [Group], cap: F64?, uncapped: Pool) -> Capping? {
  claim (result?.cases else []) == groups.flat_map(group => group.capped(cap))
  claim names_cap(result, cap)

  cases = capped_cases(groups, cap)
  if cases.is_empty() { return none }
  Capping {
    cap: try cap,
    cases,
    removed_weight: uncapped.weight_removed_by(cap),
    uncapped_reward: uncapped.reward,
  }
}
