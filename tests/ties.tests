// Rounding mustn't decide a figure that's exactly on a limit. Repeating a log that was drawn once
// leaves each figure where it was, but rounds it differently.
import rule_replay { Case, Estimate, Options }
import ./helpers { buyers, interval_of, logged, named, overall_for, zero_to_ten }

fn with_own_names(log: [Case]) -> List<Case> {
  List.filled_by(log.size, at => named("{at}", log[at]))
}

// The overall estimate of a default alone.
fn repeated(log: [Case], times: Size, options: Options) -> Estimate {
  cases = List.filled_by(log.size * times, at => log[at % log.size])
  overall_for(0, cases, Options { ..options, drawn: :per_customer })
}

test "a heaviest share of just 2/11 counts as six customers, so there are intervals" {
  var log = with_own_names(List.filled_by(11, at => logged("any", 0.3, "coupon", F64(at % 2))))
  for edit case in log[..2] { case.customer = "ann" }
  interval = interval_of(repeated(log, each(1..=12), Options {}).reward)
  expect interval.low.is_near(0.057, 0.0005) and interval.high.is_near(0.887, 0.0005)
}

test "just 4.5 effective cases count as five" {
  log = buyers("any", 4, 0.6, "coupon", 4)
    + buyers("any", 1, 0.3, "coupon", 1)
    + buyers("any", 5, 0.6, "nothing", 0)
  options = Options { ..zero_to_ten, min_effective_cases: 5 }
  expect repeated(with_own_names(log), each(1..=12), options).warnings == []
}

fn nine_in_ten(coupons: Size) -> List<Case> {
  with_own_names(List.filled_by(400, at => {
    logged("any", 0.9, if at < coupons { "coupon" } else { "nothing" }, F64(at % 2 * 10))
  }))
}

test "weights that are off by just 5% aren't warned of" {
  times = each(1..=12)
  expect repeated(nine_in_ten(342), times, zero_to_ten).warnings == []
  expect repeated(nine_in_ten(341), times, zero_to_ten).warnings is [:weights_dont_add_up(_)]
}
