// What has to be true of every estimate, whatever its formula, on logs whose numbers don't round
// neatly.
import random
import rule_replay { Case, Estimate, Figure, Interval, Options, evaluate }
import ./helpers {
  coupons_for_all, estimate_in, estimates_in, interval_of, is_close, logged, offers, shrinkage_in,
}
import ./sketches { Sketch, Style }

const rows = 6
const chances = [0.0, 1e-9, 0.013, 0.1, 0.3, 0.7, 0.99, 1.0]
const range = Interval { low: 0.1, high: 0.7 }

// In two logs of three, every reward is at one end of the range, where rounding could cross it.
fn draw_log_at_range_ends(seed: Int) -> List<Case> {
  var rng = random.new(seed), log = List<Case>()
  style = rng.below(3)
  for _ in 0..rng.below(60) {
    chance = chances[rng.below(chances.size)]
    is_given = chance == 1.0 or (chance > 0.0 and rng.chance(0.5))
    reward = match style {
      0 => range.low
      1 => range.high
      else => range.low + 0.5 * rng.float()
    }

    tier = min(rng.below(rows + 1), rng.below(rows + 1))
    log.push(logged("{tier}", chance, if is_given { "coupon" } else { "nothing" }, reward))
  }

  log
}

fn estimates_for(log: [Case], options: Options) -> List<Estimate> {
  estimates_in(evaluate(coupons_for_all(rows), log, options))
}

test "a reward and its interval stay inside the range of rewards" (seed: Int) {
  options = Options { reward_range: range, weight_cap: each(none, some(3.0)) }
  for estimate in estimates_for(draw_log_at_range_ends(seed), options) {
    interval = interval_of(estimate.reward)
    expect range.low <= interval.low <= estimate.reward.value <= interval.high <= range.high
    expect range.low <= estimate.logged_reward <= range.high
  }
}

test "rounding doesn't take a mean past the end of the range" {
  log = List.filled(each(1..30), logged("0", 0.3, "coupon", range.high))
  for estimate in estimates_for(log, Options { reward_range: range }) {
    expect interval_of(estimate.reward).high == range.high and estimate.logged_reward <= range.high
  }
}

test "an estimate is among the rewards that agreed, however wide the range is" (seed: Int) {
  log = draw_log_at_range_ends(seed)
  agreed = log.filter(case => case.action == "coupon").map(case => case.reward)
  (least, most) = (agreed.min() else return, agreed.max() else return)
  options = Options {
    reward_range: Interval { low: -9.0, high: 9.0 },
    weight_cap: each(none, some(3.0)),
  }

  for estimate in estimates_for(log, options) {
    expect least - 1e-12 <= estimate.reward.value <= most + 1e-12
    expect 1.0 - 1e-12 <= estimate.effective_cases <= F64(agreed.size) + 1e-12
  }
}

test "every interval has some width, and a cap only ever stretches it" (seed: Int) {
  log = draw_log_at_range_ends(seed)
  plain = estimates_for(log, Options { reward_range: range })
  capped = estimates_for(log, Options { reward_range: range, weight_cap: each(1.0, 3.0, 50.0) })
  expect capped.size == plain.size
  for i, estimate in plain {
    var figures: List<(Figure, Figure)> = [(estimate.reward, capped[i].reward)]
    expect shrinkage_in(capped[i]) == shrinkage_in(estimate)
    if shrinkage_in(estimate) is none {
      figures.push((estimate.gain, capped[i].gain))
    } else {
      expect estimate.gain.interval is none and capped[i].gain.interval is none
    }

    for (before, after) in figures {
      expect interval_of(before).low < interval_of(before).high
      expect interval_of(after).low == min(interval_of(before).low, after.value)
      expect interval_of(after).high == max(interval_of(before).high, after.value)
    }
  }
}

test "a cap changes nothing that doesn't tell of it, and one that's told of removed some weight" (
  seed: Int,
) {
  log = draw_log_at_range_ends(seed)
  plain = estimates_for(log, Options { reward_range: range })
  barely_cutting = chances[1..7].map(chance => F64.from_bits((1.0 / chance).bits() - 1))
  weight_cap = each(barely_cutting + [1.0, 3.0, 50.0])
  for i, estimate in estimates_for(log, Options { reward_range: range, weight_cap }) {
    if estimate.capping is some(capping) {
      expect 0.0 < capping.removed_weight < 1.0
      expect capping.uncapped_reward == plain[i].reward.value
    } else {
      expect estimate == plain[i]
    }
  }
}

test "neither order nor an unsupported case's reward moves an estimate" (
  sketches: List<Sketch>,
  seed: Int,
) {
  style = each(Style.all)
  (visits, options) = (style.visits(sketches), Options { drawn: style.drawn })
  if not visits.any(visit => visit.agrees()) { return }
  var changed = visits.map(visit => {
    if visit.chance() == 0.0 { Case { ..visit.case(), reward: 1e9 } } else { visit.case() }
  })

  var rng = random.new(seed)
  rng.shuffle(edit changed)

  before = estimate_in(evaluate(offers(), visits.map(visit => visit.case()), options).finding)
  after = estimate_in(evaluate(offers(), changed, options).finding)
  expect is_close(after.reward.value, before.reward.value)
  expect is_close(after.gain.value, before.gain.value)
}

test "the most extreme cases that are accepted still give finite figures" {
  log = List.filled(3, logged("gold", each(1e-12, 1.0), "coupon", each(1e100, -1e100, 5e-324)))
    + List.filled(3, logged(each("gold", "blue"), 0.5, "coupon", each(1e100, -1e100, 0.0)))
    + [logged("gold", each(5e-324, 1e-12), "nothing", 1e-300)]
  reward_range = evaluate(offers(), log).reward_range
  options = Options { weight_cap: each(1.0, 1e300), reward_range }
  estimate = estimate_in(evaluate(offers(), log, options).finding)
  expect 0.999 <= estimate.effective_cases <= 6.001
  for figure in [estimate.reward, estimate.gain] {
    interval = interval_of(figure)
    expect -3e100 <= interval.low <= figure.value <= interval.high <= 3e100
    expect interval.low < interval.high
  }
}
