// What has to be true of customers who come back, on drawn logs and whatever the formulas.
import rule_replay { Drawn, Estimate, Figure, Options, Warning }
import ./drawn_logs { any_options, draw_named_log, report_for }
import ./helpers {
  doubts_in, estimates_in, holds, interval_of, is_close, logged, named, shrinkage_in, width_of,
  without_names,
}

// Returns every number in an estimate but its counts and lists of cases, each with a label.
fn figures_in(estimate: Estimate) -> List<(Text, F64)> {
  var figures: List<(Text, F64)> = [
    ("logged", estimate.logged_reward),
    ("effective", estimate.effective_cases),
  ]

  var with_intervals: List<Figure> = [estimate.reward, estimate.gain]
  if estimate.projection is some(projection) { with_intervals.push(projection.gain) }
  for figure in with_intervals {
    figures.push(("value", figure.value))
    if figure.interval is some(known) { figures += [("low", known.low), ("high", known.high)] }
  }

  if estimate.capping is some(cut) {
    figures += [("removed", cut.removed_weight), ("uncapped", cut.uncapped_reward)]
  }

  figures + estimate.warnings.map(figure_in)
}

fn figure_in(warning: Warning) -> (Text, F64) {
  match warning {
    :few_cases_dominate(position, share) => ("few at {position}", share)
    :one_reward_dominates(position, part) => ("one at {position}", part)
    :weights_dont_add_up(mismatch) => ("mismatch", mismatch)
    :gain_understated(shrinkage) => ("shrinkage", shrinkage)
  }
}

test "drawn once, repeating the whole log changes only counts and lists of cases" (seed: Int) {
  (log, options) = (draw_named_log(seed, 100), any_options(:per_customer))
  repeated = List.filled(3, log).flat_map(cases => cases)
  (before, after) = (report_for(log, options), report_for(repeated, options))
  expect after.customers == before.customers and after.counts.cases == 3 * before.counts.cases

  (once, thrice) = (estimates_in(before), estimates_in(after))
  expect thrice.size == once.size
  for at, estimate in once {
    (expected, actual) = (figures_in(estimate), figures_in(thrice[at]))
    expect actual.map(figure => figure.0) == expected.map(figure => figure.0)
    for i, figure in expected { expect is_close(actual[i].1, figure.1) }
  }
}

test "if no two cases share a customer, names change no figure or warning" (seed: Int) {
  unnamed = without_names(draw_named_log(seed, 100))
  log = List.filled_by(
    unnamed.size,
    at => named(if at % 3 == 0 { "" } else { "{at}" }, unnamed[at]),
  )
  options = any_options(each(Drawn.all))
  estimates = estimates_in(report_for(log, options))
  expect estimates.map(estimate => Estimate { ..estimate, dominant_customer: none })
    == estimates_in(report_for(unnamed, Options { ..options, drawn: :per_case }))
}

test "names move no row's own reward or gain, nor the whole's if each case had its own draw" (
  seed: Int,
) {
  (log, options) = (draw_named_log(seed, 100), any_options(each(Drawn.all)))
  unnamed = estimates_in(report_for(without_names(log), options))
  for at, estimate in estimates_in(report_for(log, options)) {
    if options.drawn == :per_case or at < unnamed.size - 1 {
      expect estimate.reward.value == unnamed[at].reward.value
      expect estimate.gain.value == unnamed[at].gain.value
    }

    if options.drawn == :per_case {
      expect shrinkage_in(estimate) == shrinkage_in(unnamed[at])
      expect doubts_in(estimate) == doubts_in(unnamed[at])
    }
  }
}

// Five customers can't rule out that a third of all customers earn the least, or the most.
test "a few customers never look certain" (seed: Int) {
  (log, options) = (draw_named_log(seed, 5), any_options(each(Drawn.all)))
  for estimate in estimates_in(report_for(log, options)) {
    expect estimate.effective_cases <= 5.0 + 1e-9
    if options.min_effective_cases == 30 {
      expect estimate.warnings is [:few_cases_dominate(_, _), ..]
    }

    if options.reward_range is none {
      expect estimate.reward.interval is none and estimate.gain.interval is none
    } else {
      reward = estimate.reward.value
      expect holds(estimate.reward, reward * 2.0 / 3.0)
      expect holds(estimate.reward, (reward * 2.0 + 1.0) / 3.0)
      if shrinkage_in(estimate) is none { expect width_of(estimate.gain) >= 1.0 / 3.0 }
    }
  }
}

test "a customer's most extreme cases still give finite figures" {
  log = List.filled(3, logged("0", each(1e-12, 1.0), "coupon", each(1e100, -1e100, 5e-324)))
    + List.filled(3, logged(each("0", "1"), 0.5, "coupon", each(1e100, 0.0)))
    + List.filled(2, logged("0", each(5e-324, 1e-12), "nothing", 1e-300))
  customers = each(1, 2, 3)
  options = Options {
    weight_cap: each(1.0, 1e300),
    reward_range: report_for(log, Options {}).reward_range,
    drawn: each(Drawn.all),
    expected_cases: each(none, some(Int.max_value())),
  }

  by_few = List.filled_by(log.size, at => named("{at % customers}", log[at]))
  for estimate in estimates_in(report_for(by_few, options)) {
    expect figures_in(estimate).all(figure => figure.1.is_finite())
    expect interval_of(estimate.reward).low < interval_of(estimate.reward).high
  }
}
