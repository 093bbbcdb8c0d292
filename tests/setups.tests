// The tables and options that are refused before any case is read.
import rule_replay { Interval, InvalidSetup, Options, Replay, evaluate }
import ./helpers { offers }

test "a bound that no number can be compared with is refused" {
  var rules = offers()
  rules.rows[1].when.push(:below("cart", F64.nan()))
  expect Replay.new(rules) fails :bad_bound("blue")
}

test "a cap under 1 is refused" {
  expect Replay.new(offers(), Options {
    weight_cap: each(0.5, -1.0, F64.nan()),
  }) fails :bad_weight_cap
}

test "a confidence that isn't between 0 and 1 is refused" {
  confidence = each(0.0, 1.0, 95.0, F64.nan())
  expect Replay.new(offers(), Options { confidence }) fails :bad_confidence
}

test "a range that's empty or endless is refused" {
  reward_range = Interval { low: 0.0, high: each(0.0, -1.0, F64.infinity(), F64.nan()) }
  expect Replay.new(offers(), Options { reward_range }) fails :bad_reward_range
}

test "a tolerance that's below 0, or 1 or more, is refused" {
  probability_tolerance = each(-0.1, 1.0, F64.nan())
  expect Replay.new(offers(), Options { probability_tolerance }) fails :bad_tolerance
}

test "at least one case has to be expected, if any number is given" {
  options = Options { expected_cases: each(0, -5, Int.min_value()) }
  expect Replay.new(offers(), options) fails :bad_expected_cases
  expect evaluate(offers(), [], options) fails InvalidSetup.bad_expected_cases
  expect Replay.new(offers(), Options { expected_cases: each(1, Int.max_value()) }).size == 0
}

test "a refused setup's message names what to change" {
  (problem, name) = each(
    (InvalidSetup.bad_bound("blue"), `"blue"`),
    (InvalidSetup.bad_weight_cap, "weight_cap"),
    (InvalidSetup.bad_confidence, "confidence"),
    (InvalidSetup.bad_reward_range, "reward_range"),
    (InvalidSetup.bad_tolerance, "probability_tolerance"),
    (InvalidSetup.bad_expected_cases, "expected_cases"),
  )

  expect "{problem}".contains(name)
}
