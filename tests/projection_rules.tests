// What has to be true of every projection, on drawn logs.
import rule_replay { Drawn, Estimate, Finding, Options }
import ./drawn_logs { any_options, draw_named_log, report_for }
import ./helpers { estimates_in, holds, interval_of, is_close }

fn unprojected(finding: Finding) -> Finding {
  match finding {
    :complete(estimate) => :complete(Estimate { ..estimate, projection: none })
    :partial(estimate) => :partial(Estimate { ..estimate, projection: none })
    :no_evidence(gap) => :no_evidence(gap)
  }
}

test "asking for a projection changes no other figure, count or warning" (seed: Int) {
  (log, options) = (draw_named_log(seed, 100), any_options(each(Drawn.all)))
  var report = report_for(log, options)
  expect report.expected_cases == options.expected_cases
  report.expected_cases = none
  report.finding = unprojected(report.finding)
  for edit row in report.rows { row.finding = unprojected(row.finding) }
  expect report == report_for(log, Options { ..options, expected_cases: none })
}

test "expecting twice as many cases doubles each projected gain and its interval" (
  seed: Int,
  more: u32,
) {
  (log, options, cases) = (draw_named_log(seed, 100), any_options(each(Drawn.all)), Int(more) + 1)
  once = estimates_in(report_for(log, Options { ..options, expected_cases: cases }))
  twice = estimates_in(report_for(log, Options { ..options, expected_cases: 2 * cases }))
  expect twice.size == once.size
  for at, estimate in once {
    before = estimate.projection?.gain else panic("there's no projection")
    after = twice[at].projection?.gain else panic("there's no projection")
    expect is_close(after.value, 2.0 * before.value)
    expect (after.interval is none) == (before.interval is none)
    if before.interval is some(ends) {
      expect is_close(interval_of(after).low, 2.0 * ends.low)
      expect is_close(interval_of(after).high, 2.0 * ends.high)
    }
  }
}

test "more cases with no evidence never make a projection larger, or a gain look surer" (
  seed: Int,
) {
  log = draw_named_log(seed, 100)
  unsupported = log.filter(case => case.probabilities["coupon"] == 0.0)
  options = Options { ..any_options(each(Drawn.all)), expected_cases: 1000 }
  before = estimates_in(report_for(log, options))
  for at, estimate in estimates_in(report_for(log + unsupported, options)) {
    was = before[at].projection else panic("there's no projection")
    now = estimate.projection else panic("there's no projection")
    expect 0.0 < now.cases <= was.cases <= 1000.0
    expect now.gain.value.abs() <= was.gain.value.abs()
    expect (now.gain.interval is none) == (estimate.gain.interval is none)
    if now.gain.interval is not none {
      expect holds(now.gain, now.gain.value) and holds(now.gain, 0.0) == holds(estimate.gain, 0.0)
    }
  }
}
