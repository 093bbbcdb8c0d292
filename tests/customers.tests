// Logs in which a customer can have several cases.
import rule_replay { Case, Interval, Options, Replay, Report, evaluate }
import ./helpers { coupons_for_all, logged, named, offers }

// The first two are for the row, and the second of those earned too much to be accepted.
fn eight_cases() -> Report {
  options = Options { reward_range: Interval { low: 0.0, high: 100.0 }, weight_cap: 5.0 }
  var replay = Replay.new(coupons_for_all(1), options)
  for case in [
    named("ann", logged("0", 0.5, "coupon", 10.0)),
    named("bob", logged("0", 0.5, "coupon", 500.0)),
    named("Ann", logged("other", 0.5, "coupon", 10.0)),
    named("ann", logged("other", 0.5, "nothing", 0.0)),
    named("", logged("other", 0.0, "nothing", 0.0)),
    named("", logged("other", 0.5, "nothing", 0.0)),
    named("ann", logged("other", 0.1, "coupon", 20.0)),
    named("ann", logged("other", 0.5, "coupon", 20.0)),
  ] {
    replay.add(case) catch _ {}
  }

  replay.report()
}

test "a customer counts once in each of their rows and once in the whole, unless they're refused" {
  report = eight_cases()
  expect report.refused_cases == [1]
  expect report.rows.map(row => row.customers) == [1, 4] and report.customers == 4
}

test "a row with no evidence still has its customers" {
  report = evaluate(offers(), [
    named("ann", logged("gold", 0.0, "nothing", 1.0)),
    named("ann", logged("gold", 0.5, "nothing", 1.0)),
    named("bob", logged("gold", 0.0, "nothing", 1.0)),
  ])

  expect report.rows.map(row => row.customers) == [2, 0, 0] and report.customers == 2
}

test "only an empty name is no name, and names aren't trimmed" {
  log = ["", "", " ", " ", "ann", "ann "].map(
    name => named(name, logged("gold", 0.5, "coupon", 1.0))
  )
  expect evaluate(offers(), log).customers == 5
}
