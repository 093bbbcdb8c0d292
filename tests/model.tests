// Compares the package with a slow, plain model on generated logs. The model shares no code with
// it.
import rule_replay { Counts, Finding, Interval, Options, evaluate }
import ./helpers {
  estimate_in, interval_of, is_close, offers, projection_in, shrinkage_in, width_of,
}
import ./sketches { Name, Sketch, Style, Tier, Visit }

fn Visit.weight(self, cap: F64) -> F64 {
  if @agrees() { min(1.0 / @chance(), cap) } else { 0.0 }
}

fn model_counts(visits: [Visit]) -> Counts {
  Counts {
    cases: visits.size,
    agreed: visits.count(visit => visit.agrees()),
    disagreed: visits.count(visit => visit.chance() > 0.0 and not visit.agrees()),
    unsupported: visits.count(visit => visit.chance() == 0.0),
  }
}

fn model_customers(visits: [Visit]) -> Size { visits.group_by(visit => visit.customer).size }

// Adds up a value for each visit into one for each customer.
fn by_customer(visits: [Visit], values: [F64]) -> Map<Int, F64> {
  var totals = Map<Int, F64>()
  for i, visit in visits { totals.get_or_insert(visit.customer, 0.0) += values[i] }
  totals
}

// The visits that an estimate can speak for.
fn covered(visits: [Visit]) -> List<Visit> {
  visits.filter(visit => {
    visit.chance() > 0.0 and visits.any(other => other.tier == visit.tier and other.agrees())
  })
}

const no_cap = F64.infinity()

fn Visit.row(self, visits: [Visit]) -> List<Visit> { visits.filter(other => other.tier == @tier) }

fn total_weight(visits: [Visit], cap: F64) -> F64 { visits.sum(visit => visit.weight(cap)) }

fn row_reward(row: [Visit]) -> F64 {
  row.sum(visit => visit.weight(no_cap) * F64(visit.reward)) / total_weight(row, no_cap)
}

fn chance_of_evidence(row: [Visit]) -> F64 {
  var chance_of_none = 1.0
  for _, draw in row.group_by(visit => visit.draw) {
    chance_of_none *= 1.0 - (draw.map(visit => visit.chance()).max() else 0.0)
  }

  1.0 - chance_of_none
}

fn Visit.draw_in(self, visits: [Visit]) -> List<Visit> {
  visits.filter(other => other.draw == @draw)
}

// The weight that its row would have if all of this visit's draw had agreed.
fn Visit.weight_with_it(self, row: [Visit]) -> F64 {
  row.sum(other => if other.draw == @draw { 1.0 / other.chance() } else { other.weight(no_cap) })
}

// How many visits each of the covered ones stands for.
fn model_stands_for(visits: [Visit], cap: F64) -> List<F64> {
  visits.map(visit => {
    row = visit.row(visits)
    own = F64(row.size) / F64(visits.size)
    row_weight = total_weight(row, no_cap)
    pooled_size = chance_of_evidence(row) * row.sum(other => {
      guessed = if other.draw == visit.draw { 0.0 } else { row_weight / other.weight_with_it(row) }
      guessed + (1.0 - guessed) * other.weight(cap)
    })

    (own * F64(row.size) + (1.0 - own) * pooled_size) * visit.weight(cap) / total_weight(row, cap)
  })
}

fn model_shares(visits: [Visit], cap: F64) -> List<F64> {
  stands_for = model_stands_for(visits, cap)
  total = stands_for.sum()
  stands_for.map(cases => cases / total)
}

fn weighted(shares: [F64], values: [F64]) -> F64 {
  List.filled_by(shares.size, i => shares[i] * values[i]).sum()
}

fn model_reward(visits: [Visit], cap: F64) -> F64 {
  weighted(model_shares(visits, cap), visits.map(visit => F64(visit.reward)))
}

// The shrinkage that an estimate for these visits should warn of.
fn model_shrinkage(all: [Visit]) -> F64? {
  visits = covered(all)
  if visits.size == all.count(visit => visit.chance() > 0.0) { return none }
  first = visits.sum(visit => 1.0 - visit.chance())
  second = visits.sum(visit => 1.0 - visit.chance() / chance_of_evidence(visit.row(visits)))
  shrinkage = if first == 0.0 { 0.0 } else { 1.0 - second / first }
  if shrinkage > 0.05 and not is_close(shrinkage, 0.05) { shrinkage } else { none }
}

fn expect_as_model(finding: Finding, all: [Visit], cap: F64) {
  visits = covered(all)
  if visits.is_empty() {
    :no_evidence(gap) = finding else panic("there's an estimate with no evidence")
    expect (gap == :no_cases) == all.is_empty()
    expect (gap == :never_tried) == all.any(visit => visit.chance() > 0.0)
    return
  }

  estimate = estimate_in(finding)
  size = F64(visits.size)
  expect (finding is :complete(_)) == (visits.size == all.size) and estimate.cases == visits.size
  expect is_close(estimate.reward.value, model_reward(visits, cap))
  expect is_close(estimate.logged_reward, visits.sum(visit => F64(visit.reward)) / size)
  expect is_close(estimate.gain.value, estimate.reward.value - estimate.logged_reward)

  expect is_close(
    estimate.effective_cases,
    1.0 / by_customer(visits, model_shares(visits, cap)).values().sum(share => share * share),
  )

  expect is_close(shrinkage_in(estimate) else -1.0, model_shrinkage(all) else -1.0)

  capped = visits.count(visit => visit.agrees() and 1.0 / visit.chance() > cap)
  expect estimate.capping.map(capping => capping.cases.size)
    == if capped > 0 { some(capped) } else { none }
  if estimate.capping is some(capping) {
    expect is_close(capping.uncapped_reward, model_reward(visits, no_cap))
    cuts = visits.map(visit => max(0.0, 1.0 - cap * visit.chance()))
    expect is_close(capping.removed_weight, weighted(model_shares(visits, no_cap), cuts))
  }
}

test "every count and estimate is the model's" (sketches: List<Sketch>) {
  (cap, style) = (each(1.0, 2.0, no_cap), each(Style.all))
  visits = style.visits(sketches)
  options = Options { weight_cap: cap, drawn: style.drawn }
  report = evaluate(offers(), visits.map(visit => visit.case()), options)
  expect report.counts == model_counts(visits) and report.customers == model_customers(visits)
  expect_as_model(report.finding, visits, cap)

  for tier in Tier.all {
    row = report.rows[Int(tier)]
    own = visits.filter(visit => visit.tier == tier)
    expect row.counts == model_counts(own) and row.customers == model_customers(own)
    expect_as_model(row.finding, own, cap)
    for position, visit in visits {
      expect row.unsupported_cases.has(position) == (visit.tier == tier and visit.chance() == 0.0)
    }
  }
}

// Each visit in the log stands for as many in the period, and adds its estimate's gain for each.
test "every projected gain is the model's" (sketches: List<Sketch>, more: u32) {
  (cap, style) = (each(2.0, no_cap), each(Style.all))
  (all, expected_cases) = (style.visits(sketches.first_items(40)), Int(more) + 1)
  options = Options { weight_cap: cap, drawn: style.drawn, expected_cases }
  report = evaluate(offers(), all.map(visit => visit.case()), options)
  var findings: List<(Finding, List<Visit>)> = [(report.finding, covered(all))]
  for tier in Tier.all {
    findings.push(
      (report.rows[Int(tier)].finding, covered(all).filter(visit => visit.tier == tier))
    )
  }

  for (finding, visits) in findings {
    if visits.is_empty() { continue }
    (gain, projected) = (estimate_in(finding).gain, projection_in(finding).gain)
    stands_for = F64(expected_cases) / F64(all.size)
    expect is_close(projection_in(finding).cases, visits.sum(_ => stands_for))
    expect is_close(projected.value, visits.sum(_ => stands_for * gain.value))
    expect (projected.interval is none) == (gain.interval is none)
    if gain.interval is some(ends) {
      expect is_close(interval_of(projected).low, visits.sum(_ => stands_for * ends.low))
      expect is_close(interval_of(projected).high, visits.sum(_ => stands_for * ends.high))
    }
  }
}

test "a warning that a few cases dominate names the heaviest, by its place in the whole log" (
  sketches: List<Sketch>,
) {
  (cap, style) = (each(2.0, no_cap), each(Style.all))
  visits = style.visits(sketches)
  options = Options { weight_cap: cap, min_effective_cases: Int.max_value(), drawn: style.drawn }
  report = evaluate(offers(), visits.map(visit => visit.case()), options)
  (finding, own) = match each(none, some(Tier.blue), some(Tier.red)) {
    some(tier) =>
      (report.rows[Int(tier)].finding, covered(visits).filter(visit => visit.tier == tier))
    none => (report.finding, covered(visits))
  }

  shares = by_customer(own, model_shares(own, cap))
  largest = shares.values().max() else return
  [:few_cases_dominate(position, share), ..] =
    estimate_in(finding).warnings else panic("no warning")
  heaviest = visits[position]
  expect is_close(share, largest) and is_close(shares[heaviest.customer], largest)
  expect visits.find_where(visit => {
    visit.customer == heaviest.customer and visit.agrees() and own.has(visit)
  }) == position

  expect (estimate_in(finding).dominant_customer else "") == heaviest.case().customer
}

// What its row's estimate would be if this visit's draw had agreed, and had earned the overall
// reward.
fn Visit.guess(self, row: [Visit], overall: F64) -> F64 {
  earned = row.sum(other => {
    if other.draw == @draw {
      overall / other.chance()
    } else {
      other.weight(no_cap) * F64(other.reward)
    }
  })

  earned / @weight_with_it(row)
}

// This is how README.md tells it, with no adjusted weights.
test "guessing each reward and correcting the guesses gives back the overall estimate" (
  sketches: List<Sketch>,
) {
  style = each(Style.all)
  all = style.visits(sketches)
  visits = covered(all)
  if visits.is_empty() { return }
  report = evaluate(offers(), all.map(visit => visit.case()), Options { drawn: style.drawn })
  overall = estimate_in(report.finding).reward.value

  excess = visits.sum(visit => {
    row = visit.row(visits)
    own = F64(row.size) / F64(visits.size)
    guess = visit.guess(row, overall)
    corrected = guess + visit.weight(no_cap) * (F64(visit.reward) - guess)
    own * (row_reward(row) - overall)
      + (1.0 - own) * chance_of_evidence(row) * (corrected - overall)
  })

  expect is_close(excess, 0.0)
}

// The guess at each visit's reward, blended with its row's own estimate.
fn model_guesses(visits: [Visit]) -> List<F64> {
  overall = model_reward(visits, no_cap)
  visits.map(visit => {
    row = visit.row(visits)
    own = F64(row.size) / F64(visits.size)
    own * row_reward(row) + (1.0 - own) * visit.guess(row, overall)
  })
}

// The model's way to a standard error is to fill in what the table would have earned on each visit.
fn filled_in(visits: [Visit]) -> List<F64> {
  (guesses, shares) = (model_guesses(visits), model_shares(visits, no_cap))
  List.filled_by(visits.size, i => {
    guesses[i] + F64(visits.size) * shares[i] * (F64(visits[i].reward) - guesses[i])
  })
}

// The most that one customer, or all the visits that are as easily missed as some other, could move
// the estimate toward `extreme`.
fn model_allowance(visits: [Visit], extreme: F64) -> F64 {
  shares = model_shares(visits, no_cap)
  counted = model_stands_for(visits, no_cap).sum()
  distances = model_guesses(visits).map(guess => (extreme - guess).abs())
  units = visits.map(visit => {
    is_in_row = visits.map(other => if other.tier == visit.tier { 1.0 } else { 0.0 })
    weighted(shares, is_in_row) / total_weight(visit.row(visits), no_cap)
  })

  all = List.filled_by(visits.size, i => i)
  alone = all.map(i => {
    own = F64(visits[i].row(visits).size) / F64(visits.size)
    distances[i] * (own * units[i] + (1.0 - own) / counted)
  })

  moves = all.map(i => {
    stake = distances[i] * min(1.0, units[i] / visits[i].chance())
    if visits[i].agrees() { stake } else { min(stake, alone[i]) }
  })

  untried = all.filter(i => not visits[i].agrees())
  stakes = untried.map(i => {
    draw = untried.filter(j => visits[j].draw == visits[i].draw)
    share = min(
      draw.sum(j => units[j] / visits[j].chance()),
      draw.sum(j => units[j]) / visits[i].chance(),
    )

    ((draw.map(j => distances[j]).max() else 0.0) * min(1.0, share), alone[i])
  })

  missable = stakes.map(((stake, _)) => {
    min(stake, stakes.sum(other => if other.0 >= stake { other.1 } else { 0.0 }))
  })

  (by_customer(visits, moves).values() + missable).max() else 0.0
}

// The same for the rows' own estimates, with no names. It's the root of the sum of the squares of
// how far each could move their average.
fn rows_allowance(visits: [Visit], extreme: F64) -> F64 {
  var squares = 0.0
  for _, row in visits.group_by(visit => visit.tier) {
    missable = row.map(visit => {
      as_unlikely = row.count(other => other.chance() <= visit.chance())
      if visit.agrees() {
        1.0 / visit.chance()
      } else {
        min(1.0 / visit.chance(), F64(as_unlikely))
      }
    })

    part = min(1.0, (missable.max() else 0.0) / total_weight(row, no_cap))
    squares += (F64(row.size) * part * (extreme - row_reward(row))).powi(2)
  }

  squares.sqrt() / F64(visits.size)
}

fn model_end(visits: [Visit], mean: F64, values: [F64], allowance: F64, direction: F64) -> F64 {
  size = F64(values.size)
  deviations = by_customer(visits, values.map(value => value - mean)).values()
  variance = deviations.sum(deviation => deviation.powi(2)) / (size * size)
  z = 1.959963984540054
  shift = (20.0.ln() - z) * allowance  // With no variance, the end is ln 20 allowances away.
  mean + direction * (shift + z * (variance + allowance * allowance).sqrt())
}

const any_i8 = Options { reward_range: Interval { low: -128.0, high: 127.0 } }

// How far the old rules' reward would move if a customer got another action, and earned `extreme`.
fn old_rules_allowance(visits: [Visit], guesses: [F64], extreme: F64) -> F64 {
  moves = List.filled_by(visits.size, i => {
    if visits[i].chance() == 1.0 { 0.0 } else { (extreme - guesses[i]).abs() / F64(visits.size) }
  })

  by_customer(visits, moves).values().max() else 0.0
}

// Returns the reward's interval and the gain's.
fn intervals_from(
  visits: [Visit],
  guesses: [F64],
  reward: F64,
  rewards: [F64],
  down: F64,
  up: F64,
) -> [Interval; 2] {
  gain = reward - visits.sum(visit => F64(visit.reward)) / F64(visits.size)
  gains = List.filled_by(visits.size, i => rewards[i] - F64(visits[i].reward))
  gain_down = max(down, old_rules_allowance(visits, guesses, 127.0))
  gain_up = max(up, old_rules_allowance(visits, guesses, -128.0))
  [
    Interval {
      low: max(-128.0, model_end(visits, reward, rewards, down, -1.0)),
      high: min(127.0, model_end(visits, reward, rewards, up, 1.0)),
    },
    Interval {
      low: max(-255.0, model_end(visits, gain, gains, gain_down, -1.0)),
      high: min(255.0, model_end(visits, gain, gains, gain_up, 1.0)),
    },
  ]
}

fn model_intervals(visits: [Visit]) -> [Interval; 2] {
  (down, up) = (model_allowance(visits, -128.0), model_allowance(visits, 127.0))
  reward = model_reward(visits, no_cap)
  intervals_from(visits, model_guesses(visits), reward, filled_in(visits), down, up)
}

// The intervals of one row's own estimate, or of the average of several.
fn rows_intervals(visits: [Visit]) -> [Interval; 2] {
  var rewards = List<F64>(), in_order = List<Visit>()
  for _, row in visits.group_by(visit => visit.tier) {
    (mean, scale) = (row_reward(row), F64(row.size) / total_weight(row, no_cap))
    rewards += row.map(visit => mean + scale * visit.weight(no_cap) * (F64(visit.reward) - mean))
    in_order += row
  }

  (down, up) = (rows_allowance(visits, -128.0), rows_allowance(visits, 127.0))
  guesses = in_order.map(visit => row_reward(visit.row(visits)))
  intervals_from(in_order, guesses, rewards.sum() / F64(visits.size), rewards, down, up)
}

fn expect_intervals(finding: Finding, expected: [Interval; 2], has_shrunk: Bool = false) {
  estimate = estimate_in(finding)
  expect (estimate.gain.interval is none) == has_shrunk
  for i, figure in [estimate.reward, estimate.gain][..if has_shrunk { 1 } else { 2 }] {
    expect is_close(interval_of(figure).low, expected[i].low)
    expect is_close(interval_of(figure).high, expected[i].high)
  }
}

test "every interval is the model's" (sketches: List<Sketch>, repeats: u8) {
  // A short log's intervals mostly reach the ends of the range, which would hide a mistake.
  var repeated = List<Sketch>()
  for _ in 0..=repeats % 8 { repeated.extend(sketches.first_items(12)) }

  // So would customers who had all of the repeats.
  for at, edit sketch in repeated {
    if at >= 12 { sketch.name = :nobody }
  }

  style = each(Style.all)
  all = style.visits(repeated)
  visits = covered(all)
  if visits.is_empty() { return }

  options = Options { ..any_i8, drawn: style.drawn }
  report = evaluate(offers(), all.map(visit => visit.case()), options)
  expect_intervals(report.finding, model_intervals(visits), model_shrinkage(all) is not none)
  for tier, row in visits.group_by(visit => visit.tier) {
    expected = if style.has_names { model_intervals(row) } else { rows_intervals(row) }
    expect_intervals(report.rows[Int(tier)].finding, expected)
  }
}

test "with plenty of evidence, the intervals are at most a tenth wider than the rows' average has" (
  kinds: [Sketch; 5],
) {
  // Each kind agrees at least 30 times, and just as often as its odds say.
  var sketches = List<Sketch>()
  for kind in kinds {
    chance = Style.unnamed.visits([kind])[0].chance()
    if chance == 0.0 { continue }
    cases = (30.0 / chance / 16.0).ceil() * 16.0
    for i in 0..(cases.to_int() else panic("too many cases")) {
      sketches.push(Sketch { ..kind, is_lucky: F64(i) < cases * kind.odds.coupon })
    }
  }

  all = Style.unnamed.visits(sketches)
  if all.is_empty() { return }
  estimate = estimate_in(evaluate(offers(), all.map(visit => visit.case()), any_i8).finding)
  averaged = rows_intervals(all)
  for i, figure in [estimate.reward, estimate.gain] {
    expect width_of(figure) <= 1.1 * (averaged[i].high - averaged[i].low)
  }
}

// Each one's cases are guessed to earn far apart, which the generated logs seldom show.
test "customers who were missed in two unlike rows are allowed for as the model says" {
  sketch = Sketch { tier: :gold, odds: :half, is_lucky: true, reward: 100, name: :nobody }
  missed = Sketch { ..sketch, is_lucky: false }
  sketches = List.filled(40, sketch)
    + List.filled(40, Sketch { ..sketch, tier: :blue, reward: -100 })
    + List.filled_by(30, i => Sketch { ..missed, tier: Tier.all[i % 2], name: Name.all[1 + i % 3] })
    + List.filled_by(50, i => Sketch { ..missed, tier: Tier.all[i % 2] })
  visits = Style.drawn_once.visits(sketches)
  options = Options { ..any_i8, drawn: :per_customer }
  expect_intervals(
    evaluate(offers(), visits.map(visit => visit.case()), options).finding,
    model_intervals(visits),
  )
}
