import rule_replay { Counts, InvalidCase, Options, Replay, evaluate }
import ./helpers { estimate_in, logged, offers }

test "each case is counted once, in its own row" {
  report = evaluate(offers(), [
    logged("gold", 0.5, "coupon", 1.0),
    logged("red", 1.0, "coupon", 1.0),
    logged("gold", 0.5, "nothing", 1.0),
    logged("gold", 0.0, "nothing", 1.0),
    logged("red", 0.0, "nothing", 1.0),
  ])

  expect report.rows.map(row => row.name) == ["gold", "blue", "(default)"]
  expect report.rows.map(row => row.action) == ["coupon", "coupon", "nothing"]
  expect report.rows[0].counts == Counts { cases: 3, agreed: 1, disagreed: 1, unsupported: 1 }
  expect report.rows[1].counts == Counts { cases: 0, agreed: 0, disagreed: 0, unsupported: 0 }
  expect report.rows[2].counts == Counts { cases: 2, agreed: 1, disagreed: 0, unsupported: 1 }
  expect report.counts == Counts { cases: 5, agreed: 2, disagreed: 1, unsupported: 2 }
  expect report.rows[0].unsupported_cases == [3] and report.rows[2].unsupported_cases == [1]
}

test "an action that the log has never heard of is unsupported" {
  var rules = offers()
  rules.rows[0].action = "gift"
  expect evaluate(rules, [logged("gold", 0.5, "coupon", 1.0)]).rows[0].unsupported_cases == [0]
}

test "a bad case fails the whole evaluation, and is named" {
  log = [logged("gold", 0.5, "coupon", 1.0), logged("gold", 0.0, "coupon", 1.0)]
  expect evaluate(offers(), log) fails InvalidCase { position: 1, fault: :impossible_action(_) }
}

test "a replay carries on after a case that it refused, and counts it in no row" {
  good = logged("gold", 0.5, "coupon", 1.0)
  var replay = Replay.new(offers())
  replay.add(good)
  expect replay.add(logged("gold", 0.0, "coupon", 99.0)) fails InvalidCase { .. }
  expect replay.size == 1
  replay.add(good)

  (report, without) = (replay.report(), evaluate(offers(), [good, good]))
  expect report.refused_cases == [1] and report.counts == without.counts
  expect report.rows.map(row => row.counts) == without.rows.map(row => row.counts)
  expect estimate_in(report.finding).reward == estimate_in(without.finding).reward
  expect report.reward_range == without.reward_range
}

test "the tolerance for rounded probabilities can be changed" {
  var case = logged("gold", 0.5, "coupon", 1.0)
  case.probabilities["nothing"] = 0.45
  expect evaluate(offers(), [case]) fails InvalidCase { fault: :bad_total(_), .. }
  expect evaluate(offers(), [case], Options { probability_tolerance: 0.05 }).counts.agreed == 1
}
