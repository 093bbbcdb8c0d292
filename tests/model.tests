// Compares the package with a slow, plain model on generated logs. The model shares no code with
// it.
import random
import rule_replay { Case, Counts, Finding, Interval, Options, evaluate }
import ./helpers { estimate_in, interval_of, is_close, logged, offers, shrinkage_in, width_of }

type Tier = gold | blue | red

table Odds     | coupon: F64 {
  never_given  | 0.0
  seldom       | 0.0625
  half         | 0.5
  mostly       | 0.75
  always_given | 1.0
}

data Visit { tier: Tier, odds: Odds, is_lucky: Bool, reward: i8 }

fn Visit.got_coupon(self) -> Bool { @odds.coupon == 1.0 or (@odds.coupon > 0.0 and @is_lucky) }

fn Visit.case(self) -> Case {
  logged(@tier.name, @odds.coupon, if @got_coupon() { "coupon" } else { "nothing" }, F64(@reward))
}

fn Visit.chance(self) -> F64 {
  if @tier == :red { 1.0 - @odds.coupon } else { @odds.coupon }
}

fn Visit.agrees(self) -> Bool { @got_coupon() == (@tier != :red) }

fn Visit.weight(self, cap: F64) -> F64 {
  if @agrees() { min(1.0 / @chance(), cap) } else { 0.0 }
}

fn model_counts(visits: [Visit]) -> Counts {
  Counts {
    cases: visits.size,
    agreed: visits.count(visit => visit.agrees()),
    disagreed: visits.count(visit => visit.chance() > 0.0 and not visit.agrees()),
    unsupported: visits.count(visit => visit.chance() == 0.0),
  }
}

// The visits that an estimate can speak for.
fn covered(visits: [Visit]) -> List<Visit> {
  visits.filter(visit => {
    visit.chance() > 0.0 and visits.any(other => other.tier == visit.tier and other.agrees())
  })
}

const no_cap = F64.infinity()

fn Visit.row(self, visits: [Visit]) -> List<Visit> { visits.filter(other => other.tier == @tier) }

fn total_weight(visits: [Visit], cap: F64) -> F64 { visits.sum(visit => visit.weight(cap)) }

fn row_reward(row: [Visit]) -> F64 {
  row.sum(visit => visit.weight(no_cap) * F64(visit.reward)) / total_weight(row, no_cap)
}

fn chance_of_evidence(row: [Visit]) -> F64 {
  var chance_of_none = 1.0
  for visit in row { chance_of_none *= 1.0 - visit.chance() }
  1.0 - chance_of_none
}

// The weight that its row would have if this visit had agreed.
fn Visit.weight_with_it(self, row_weight: F64) -> F64 {
  row_weight - @weight(no_cap) + 1.0 / @chance()
}

// How many visits each of the covered ones stands for.
fn model_stands_for(visits: [Visit], cap: F64) -> List<F64> {
  visits.map(visit => {
    row = visit.row(visits)
    own = F64(row.size) / F64(visits.size)
    row_weight = total_weight(row, no_cap)
    others = row.sum(other => row_weight / other.weight_with_it(row_weight)) - 1.0
    pooled_size = chance_of_evidence(row) * (visit.weight(cap) + others)
    (own * F64(row.size) + (1.0 - own) * pooled_size) * visit.weight(cap) / total_weight(row, cap)
  })
}

fn model_shares(visits: [Visit], cap: F64) -> List<F64> {
  stands_for = model_stands_for(visits, cap)
  total = stands_for.sum()
  stands_for.map(cases => cases / total)
}

fn weighted(shares: [F64], values: [F64]) -> F64 {
  List.filled_by(shares.size, i => shares[i] * values[i]).sum()
}

fn model_reward(visits: [Visit], cap: F64) -> F64 {
  weighted(model_shares(visits, cap), visits.map(visit => F64(visit.reward)))
}

// The shrinkage that an estimate for these visits should warn of.
fn model_shrinkage(all: [Visit]) -> F64? {
  visits = covered(all)
  if visits.size == all.count(visit => visit.chance() > 0.0) { return none }
  first = visits.sum(visit => 1.0 - visit.chance())
  second = visits.sum(visit => 1.0 - visit.chance() / chance_of_evidence(visit.row(visits)))
  shrinkage = if first == 0.0 { 0.0 } else { 1.0 - second / first }
  if shrinkage > 0.05 and not is_close(shrinkage, 0.05) { shrinkage } else { none }
}

fn expect_as_model(finding: Finding, all: [Visit], cap: F64) {
  visits = covered(all)
  if visits.is_empty() {
    :no_evidence(gap) = finding else panic("there's an estimate with no evidence")
    expect (gap == :no_cases) == all.is_empty()
    expect (gap == :never_tried) == all.any(visit => visit.chance() > 0.0)
    return
  }

  estimate = estimate_in(finding)
  size = F64(visits.size)
  expect (finding is :complete(_)) == (visits.size == all.size) and estimate.cases == visits.size
  expect is_close(estimate.reward.value, model_reward(visits, cap))
  expect is_close(estimate.logged_reward, visits.sum(visit => F64(visit.reward)) / size)
  expect is_close(estimate.gain.value, estimate.reward.value - estimate.logged_reward)

  expect is_close(
    estimate.effective_cases,
    1.0 / model_shares(visits, cap).sum(share => share * share),
  )

  expect is_close(shrinkage_in(estimate) else -1.0, model_shrinkage(all) else -1.0)

  capped = visits.count(visit => visit.agrees() and 1.0 / visit.chance() > cap)
  expect estimate.capping.map(capping => capping.cases.size)
    == if capped > 0 { some(capped) } else { none }
  if estimate.capping is some(capping) {
    expect is_close(capping.uncapped_reward, model_reward(visits, no_cap))
    cuts = visits.map(visit => max(0.0, 1.0 - cap * visit.chance()))
    expect is_close(capping.removed_weight, weighted(model_shares(visits, no_cap), cuts))
  }
}

test "every count and estimate is the model's" (visits: List<Visit>) {
  cap = each(1.0, 2.0, no_cap)
  report = evaluate(offers(), visits.map(visit => visit.case()), Options { weight_cap: cap })
  expect report.counts == model_counts(visits)
  expect_as_model(report.finding, visits, cap)

  for tier in Tier.all {
    row = report.rows[Int(tier)]
    own = visits.filter(visit => visit.tier == tier)
    expect row.counts == model_counts(own)
    expect_as_model(row.finding, own, cap)
    for position, visit in visits {
      expect row.unsupported_cases.has(position) == (visit.tier == tier and visit.chance() == 0.0)
    }
  }
}

test "a warning that a few cases dominate names the heaviest, by its place in the whole log" (
  visits: List<Visit>,
) {
  cap = each(2.0, no_cap)
  options = Options { weight_cap: cap, min_effective_cases: Int.max_value() }
  report = evaluate(offers(), visits.map(visit => visit.case()), options)
  (finding, own) = match each(none, some(Tier.blue), some(Tier.red)) {
    some(tier) =>
      (report.rows[Int(tier)].finding, covered(visits).filter(visit => visit.tier == tier))
    none => (report.finding, covered(visits))
  }

  shares = model_shares(own, cap)
  largest = shares.max() else return
  [:few_cases_dominate(position, share), ..] =
    estimate_in(finding).warnings else panic("no warning")
  named = own.find(visits[position]) else panic("the estimate doesn't cover that case")
  expect is_close(share, largest) and is_close(shares[named], largest)
}

// What its row's estimate would be if this visit had agreed, and had earned the overall reward.
fn Visit.guess(self, row: [Visit], overall: F64) -> F64 {
  earned = row_reward(row) * total_weight(row, no_cap) - @weight(no_cap) * F64(@reward)
  (earned + overall / @chance()) / @weight_with_it(total_weight(row, no_cap))
}

// This is how README.md tells it, with no adjusted weights.
test "guessing each reward and correcting the guesses gives back the overall estimate" (
  all: List<Visit>,
) {
  visits = covered(all)
  if visits.is_empty() { return }
  overall = estimate_in(evaluate(offers(), all.map(visit => visit.case())).finding).reward.value

  excess = visits.sum(visit => {
    row = visit.row(visits)
    own = F64(row.size) / F64(visits.size)
    guess = visit.guess(row, overall)
    corrected = guess + visit.weight(no_cap) * (F64(visit.reward) - guess)
    own * (row_reward(row) - overall)
      + (1.0 - own) * chance_of_evidence(row) * (corrected - overall)
  })

  expect is_close(excess, 0.0)
}

// The guess at each visit's reward, blended with its row's own estimate.
fn model_guesses(visits: [Visit]) -> List<F64> {
  overall = model_reward(visits, no_cap)
  visits.map(visit => {
    row = visit.row(visits)
    own = F64(row.size) / F64(visits.size)
    own * row_reward(row) + (1.0 - own) * visit.guess(row, overall)
  })
}

// The model's way to a standard error is to fill in what the table would have earned on each visit.
fn filled_in(visits: [Visit]) -> List<F64> {
  (guesses, shares) = (model_guesses(visits), model_shares(visits, no_cap))
  List.filled_by(visits.size, i => {
    guesses[i] + F64(visits.size) * shares[i] * (F64(visits[i].reward) - guesses[i])
  })
}

// The most that one visit that agreed, or all the visits that are as unlikely as some other, could
// move the estimate toward `extreme`.
fn model_allowance(visits: [Visit], extreme: F64) -> F64 {
  (guesses, shares) = (model_guesses(visits), model_shares(visits, no_cap))
  counted = model_stands_for(visits, no_cap).sum()
  stakes = List.filled_by(visits.size, i => {
    row = visits[i].row(visits)
    own = F64(row.size) / F64(visits.size)
    is_in_row = visits.map(other => if other.tier == visits[i].tier { 1.0 } else { 0.0 })
    unit = weighted(shares, is_in_row) / total_weight(row, no_cap)
    distance = (extreme - guesses[i]).abs()
    (
      distance * min(1.0, unit / visits[i].chance()),
      distance * (own * unit + (1.0 - own) / counted),
    )
  })

  moves = List.filled_by(visits.size, i => {
    stake = stakes[i].0
    together = stakes.sum(other => if other.0 >= stake { other.1 } else { 0.0 })
    if visits[i].agrees() { stake } else { min(stake, together) }
  })

  moves.max() else 0.0
}

// The same for the rows' own estimates. It's the root of the sum of the squares of how far each
// could move their average.
fn rows_allowance(visits: [Visit], extreme: F64) -> F64 {
  var squares = 0.0
  for _, row in visits.group_by(visit => visit.tier) {
    missable = row.map(visit => {
      as_unlikely = row.count(other => other.chance() <= visit.chance())
      if visit.agrees() {
        1.0 / visit.chance()
      } else {
        min(1.0 / visit.chance(), F64(as_unlikely))
      }
    })

    part = min(1.0, (missable.max() else 0.0) / total_weight(row, no_cap))
    squares += (F64(row.size) * part * (extreme - row_reward(row))).powi(2)
  }

  squares.sqrt() / F64(visits.size)
}

fn model_end(mean: F64, values: [F64], allowance: F64, direction: F64) -> F64 {
  size = F64(values.size)
  variance = values.sum(value => (value - mean).powi(2)) / (size * size)
  z = 1.959963984540054
  shift = (20.0.ln() - z) * allowance  // With no variance, the end is ln 20 allowances away.
  mean + direction * (shift + z * (variance + allowance * allowance).sqrt())
}

const any_i8 = Options { reward_range: Interval { low: -128.0, high: 127.0 } }

// How far the old rules' reward would move if a visit got another action, and earned `extreme`.
fn old_rules_allowance(visits: [Visit], guesses: [F64], extreme: F64) -> F64 {
  moves = List.filled_by(visits.size, i => {
    if visits[i].chance() == 1.0 { 0.0 } else { (extreme - guesses[i]).abs() / F64(visits.size) }
  })

  moves.max() else 0.0
}

// Returns the reward's interval and the gain's.
fn intervals_from(
  visits: [Visit],
  guesses: [F64],
  reward: F64,
  rewards: [F64],
  down: F64,
  up: F64,
) -> [Interval; 2] {
  gain = reward - visits.sum(visit => F64(visit.reward)) / F64(visits.size)
  gains = List.filled_by(visits.size, i => rewards[i] - F64(visits[i].reward))
  gain_down = max(down, old_rules_allowance(visits, guesses, 127.0))
  gain_up = max(up, old_rules_allowance(visits, guesses, -128.0))
  [
    Interval {
      low: max(-128.0, model_end(reward, rewards, down, -1.0)),
      high: min(127.0, model_end(reward, rewards, up, 1.0)),
    },
    Interval {
      low: max(-255.0, model_end(gain, gains, gain_down, -1.0)),
      high: min(255.0, model_end(gain, gains, gain_up, 1.0)),
    },
  ]
}

fn model_intervals(visits: [Visit]) -> [Interval; 2] {
  (down, up) = (model_allowance(visits, -128.0), model_allowance(visits, 127.0))
  reward = model_reward(visits, no_cap)
  intervals_from(visits, model_guesses(visits), reward, filled_in(visits), down, up)
}

// The intervals of one row's own estimate, or of the average of several.
fn rows_intervals(visits: [Visit]) -> [Interval; 2] {
  var rewards = List<F64>(), in_order = List<Visit>()
  for _, row in visits.group_by(visit => visit.tier) {
    (mean, scale) = (row_reward(row), F64(row.size) / total_weight(row, no_cap))
    rewards += row.map(visit => mean + scale * visit.weight(no_cap) * (F64(visit.reward) - mean))
    in_order += row
  }

  (down, up) = (rows_allowance(visits, -128.0), rows_allowance(visits, 127.0))
  guesses = in_order.map(visit => row_reward(visit.row(visits)))
  intervals_from(in_order, guesses, rewards.sum() / F64(visits.size), rewards, down, up)
}

fn expect_intervals(finding: Finding, expected: [Interval; 2], has_shrunk: Bool = false) {
  estimate = estimate_in(finding)
  expect (estimate.gain.interval is none) == has_shrunk
  for i, figure in [estimate.reward, estimate.gain][..if has_shrunk { 1 } else { 2 }] {
    expect is_close(interval_of(figure).low, expected[i].low)
    expect is_close(interval_of(figure).high, expected[i].high)
  }
}

test "every interval is the model's" (some_visits: List<Visit>, repeats: u8) {
  // A short log's intervals mostly reach the ends of the range, which would hide a mistake.
  var all = List<Visit>()
  for _ in 0..=repeats % 8 { all.extend(some_visits.first_items(12)) }
  visits = covered(all)
  if visits.is_empty() { return }

  report = evaluate(offers(), all.map(visit => visit.case()), any_i8)
  expect_intervals(report.finding, model_intervals(visits), model_shrinkage(all) is not none)
  for tier, row in visits.group_by(visit => visit.tier) {
    expect_intervals(report.rows[Int(tier)].finding, rows_intervals(row))
  }
}

test "with plenty of evidence, the intervals are at most a tenth wider than the rows' average has" (
  kinds: [Visit; 5],
) {
  // Each kind agrees at least 30 times, and just as often as its odds say.
  var all = List<Visit>()
  for kind in kinds {
    if kind.chance() == 0.0 { continue }
    cases = (30.0 / kind.chance() / 16.0).ceil() * 16.0
    for i in 0..(cases.to_int() else panic("too many cases")) {
      all.push(Visit { ..kind, is_lucky: F64(i) < cases * kind.odds.coupon })
    }
  }

  if all.is_empty() { return }
  estimate = estimate_in(evaluate(offers(), all.map(visit => visit.case()), any_i8).finding)
  averaged = rows_intervals(all)
  for i, figure in [estimate.reward, estimate.gain] {
    expect width_of(figure) <= 1.1 * (averaged[i].high - averaged[i].low)
  }
}

test "neither order nor an unsupported case's reward moves an estimate" (
  visits: List<Visit>,
  seed: Int,
) {
  if covered(visits).is_empty() { return }
  var changed = visits.map(visit => {
    if visit.chance() == 0.0 { Case { ..visit.case(), reward: 1e9 } } else { visit.case() }
  })

  var rng = random.new(seed)
  rng.shuffle(edit changed)

  before = estimate_in(evaluate(offers(), visits.map(visit => visit.case())).finding)
  after = estimate_in(evaluate(offers(), changed).finding)
  expect is_close(after.reward.value, before.reward.value)
  expect is_close(after.gain.value, before.gain.value)
}

test "the most extreme cases that are accepted still give finite figures" {
  log = List.filled(3, logged("gold", each(1e-100, 1.0), "coupon", each(1e100, -1e100, 5e-324)))
    + List.filled(3, logged(each("gold", "blue"), 0.5, "coupon", each(1e100, -1e100, 0.0)))
    + [logged("gold", 5e-324, "nothing", 1e-300)]
  range = evaluate(offers(), log).reward_range
  options = Options { weight_cap: each(1.0, 1e300), reward_range: range }
  estimate = estimate_in(evaluate(offers(), log, options).finding)
  expect 0.999 <= estimate.effective_cases <= 6.001
  for figure in [estimate.reward, estimate.gain] {
    interval = interval_of(figure)
    expect -3e100 <= interval.low <= figure.value <= interval.high <= 3e100
    expect interval.low < interval.high
  }
}
