// Checks that the length of a `:one_of` list makes little difference to the time for each case.
import rule_replay { Case, Interval, Options, Replay, Report, Row, RuleTable, Value, evaluate }

const zero_to_ten = Options { reward_range: Interval { low: 0.0, high: 10.0 } }

fn id_of(account: Int) -> Text { "{1_000_000 + account}" }

fn listing(accounts: Size) -> RuleTable {
  ids = List.filled_by(accounts, id_of)
  RuleTable {
    rows: [Row { name: "listed", when: [:one_of("id", ids)], action: "offer" }],
    default_action: "offer",
  }
}

// Every case passes the first condition of each row, and so meets a list behind it.
fn listing_twice(accounts: Size) -> RuleTable {
  (ids, others) = (List.filled_by(accounts, id_of), List.filled_by(accounts, at => id_of(-1 - at)))
  RuleTable {
    rows: [others, ids.reversed()].map(values => Row {
      name: values[0],
      when: [:equals("shop", "main"), :one_of("id", values)],
      action: "offer",
    }),
    default_action: "offer",
  }
}

fn visit(account: Int) -> Case {
  Case {
    facts: Map.of_pairs([("id", Value.text(id_of(account))), ("shop", Value.text("main"))]),
    action: if account % 2 == 0 { "offer" } else { "nothing" },
    reward: if account % 4 == 0 { 10.0 } else { 0.0 },
    probabilities: Map.of_pairs([("offer", 0.5), ("nothing", 0.5)]),
  }
}

fn a_million_cases(rules: RuleTable) -> Report {
  var replay = Replay.new(rules, zero_to_ten)
  for account in 0..1_000_000 { replay.add(visit(account)) }
  replay.report()
}

fn a_case_at_a_time(rules: RuleTable, log: [Case]) -> Report {
  var replay = Replay.new(rules, zero_to_ten)
  for case in log { replay.add(case) }
  replay.report()
}

fn time_of<E>(work: fn() -> Report fails E) -> Duration fails E {
  start = Clock.monotonic()
  _ = work()
  Clock.monotonic() - start
}

// The machine may be busy, so the two take up to five turns each, and their best times count.
fn expect_as_fast<E>(
  what: Str,
  short: RuleTable,
  long: RuleTable,
  report_for: fn(RuleTable) -> Report fails E,
) fails E {
  var with_short = 1h, with_long = 1h
  for _ in 0..5 {
    with_short = min(with_short, time_of(() => report_for(short)))
    with_long = min(with_long, time_of(() => report_for(long)))
    Console.print("{what}: {with_short} with a short list, and {with_long} with a long one.")
    if with_long <= with_short * 2 { return }
  }

  panic("a long list took over twice as long")
}

fn main() {
  report = a_million_cases(listing(20_000))
  if report.rows.map(row => row.counts.cases) != [20_000, 980_000] { panic("the counts are wrong") }
  for row in report.rows {
    :complete(estimate) = row.finding else panic("an estimate isn't complete")
    if estimate.reward.value != 5.0 or estimate.gain.value != 2.5 { panic("a figure is wrong") }
  }

  expect_as_fast("A million cases", listing(1), listing(20_000), a_million_cases)

  // Nor should it matter where a list is, whether it has the cases, or how the log is given.
  for (kind, first_account) in [("Listed", 0), ("Unlisted", 20_000)] {
    log = List.filled_by(300_000, at => visit(first_account + at % 20_000))
    for (short, long) in [
      (listing(1), listing(20_000)),
      (listing_twice(1), listing_twice(20_000)),
    ] {
      what = "{kind} cases and {long.rows.size.with_noun("list")}"
      expect_as_fast(what, short, long, rules => a_case_at_a_time(rules, log))
      expect_as_fast("{what}, given whole", short, long, rules => evaluate(rules, log, zero_to_ten))
    }
  }
}
