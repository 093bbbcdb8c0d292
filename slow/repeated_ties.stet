// Rounding grows with the number of cases. This repeats logs that are exactly on a limit, up to
// five million cases, and checks that none ever gets a warning or loses an interval. It takes
// about a minute, so run it by hand, with `stet run slow/repeated_ties.stet`.
import rule_replay { Case, Options, Replay, Row, RuleTable, Value }

// Cases of one row, each from a customer of its own unless a name is given.
data Batch {
  cases: Size,
  chance: F64,
  action: Text = "offer",
  reward: F64 = 0.0,
  row: Text = "",
  name: Text? = none,
}

fn log_of(batches: [Batch]) -> List<Case> {
  var log = List<Case>()
  for batch in batches {
    for _ in 0..batch.cases {
      log.push(Case {
        facts: Map.of_pairs([("row", Value.text(batch.row))]),
        action: batch.action,
        reward: batch.reward,
        probabilities: Map.of_pairs([("offer", batch.chance), ("nothing", 1.0 - batch.chance)]),
        customer: batch.name else "{log.size}",
      })
    }
  }

  log
}

fn proposal() -> RuleTable {
  RuleTable {
    rows: ["thin", "untried"].map(name => Row {
      name,
      when: [:equals("row", name)],
      action: "offer",
    }),
    default_action: "offer",
  }
}

// Returns whether the log had intervals and no warning, each time that it had grown by half.
fn stays_tied(tie: Str, options: Options, batches: [Batch]) -> Bool {
  log = log_of(batches)
  var replay = Replay.new(proposal(), Options { ..options, drawn: :per_customer })
  while replay.size < 5_000_000 {
    for _ in 0..=replay.size / log.size / 2 {
      for case in log { replay.add(case) }
    }

    report = replay.report()
    :complete(overall) | :partial(overall) = report.finding else panic("there's no estimate")
    if overall.gain.interval is none or not overall.warnings.is_empty() {
      Console.print("Rounding broke a tie at {tie}:\n{report}\n")
      return false
    }
  }

  true
}

fn main() -> u8 {
  lenient = Options { min_effective_cases: 0, confidence: 0.5 }
  results = [
    stays_tied("4.5 effective cases", Options { ..lenient, min_effective_cases: 5 }, [
      Batch { cases: 4, chance: 0.6, reward: 1.0 },
      Batch { cases: 1, chance: 0.3 },
      Batch { cases: 5, chance: 0.6, action: "nothing" },
    ]),
    stays_tied("a share of 2/11", Options { ..lenient, confidence: 0.95 }, [
      Batch { cases: 2, chance: 0.9, name: "ann" },
      Batch { cases: 9, chance: 0.9, reward: 1.0 },
    ]),
    stays_tied("half of the rewards", lenient, [
      Batch { cases: 2, chance: 0.6, reward: 1.0 },
      Batch { cases: 1, chance: 0.3, reward: 1.0 },
      Batch { cases: 3, chance: 0.6, action: "nothing" },
    ]),
    stays_tied("weights that are 5% off", lenient, [
      Batch { cases: 342, chance: 0.9, reward: 1.0 },
      Batch { cases: 58, chance: 0.9, action: "nothing" },
    ]),
    stays_tied("three standard deviations", lenient, [
      Batch { cases: 9, chance: 0.36, reward: 1.0 },
      Batch { cases: 36, chance: 0.36, action: "nothing" },
    ]),
    stays_tied("a shrinkage of a twentieth", lenient, [
      Batch { cases: 1, chance: 0.3, row: "thin" },
      Batch { cases: 1, chance: 0.3, row: "untried", action: "nothing" },
      Batch { cases: 1, chance: 1.0 },
      Batch { cases: 6, chance: 0.3, reward: 1.0 },
      Batch { cases: 13, chance: 0.3, action: "nothing" },
    ]),
  ]

  if results.has(false) { 1 } else { 0 }
}
