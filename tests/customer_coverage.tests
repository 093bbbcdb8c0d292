// Draws many logs whose customers come back, and scores the intervals against the odds that the
// logs were drawn with.
import random
import rule_replay { Case, Drawn, Options }
import ./helpers { drawn_once, kind, logged, named, overall_for, without_names, zero_to_one }
import ./scores { Score }

fn visit(customer: Int, row: Int, chance: F64, is_given: Bool, is_sale: Bool) -> Case {
  action = if is_given { "coupon" } else { "nothing" }
  named("{customer}", logged("{row}", chance, action, if is_sale { 1.0 } else { 0.0 }))
}

// Some customers buy far more often than others, and a coupon makes no difference.
fn regulars(drawn: Drawn, edit rng: random.Rng) -> List<Case> {
  var log = List<Case>()
  for customer in 0..300 {
    (buys, is_kept_on_coupons) = (1.0 - rng.float().cbrt(), rng.chance(0.3))
    for _ in 0..20 {
      is_given = if drawn == :per_customer { is_kept_on_coupons } else { rng.chance(0.3) }
      log.push(visit(customer, rng.below(10), 0.3, is_given, rng.chance(buys)))
    }
  }

  log
}

test "an offer that does nothing seldom shows a gain or a loss, though customers come back" {
  set_time_limit(300s)
  (drawn, widest, held_unnamed) =
    each((Drawn.per_case, 0.085, 0.81), (Drawn.per_customer, 0.12, 0.64))
  options = Options { ..zero_to_one, drawn }
  var rng = random.new(1), score = Score {}, unnamed = Score {}
  for _ in 0..400 {
    log = regulars(drawn, edit rng)
    score.add(overall_for(10, log, options), 0.25, 0.0)
    unnamed.add(overall_for(10, without_names(log), options), 0.25, 0.0)
  }

  expect score.rewards_held() >= 0.93 and score.gains_held() >= 0.93
  expect score.doubted() <= 0.03
  expect score.mean_width() <= widest
  expect unnamed.rewards_held().is_near(held_unnamed, 0.07)
}

// Each row has ten customers of five cases. A coupon for all would earn 0.4, and gain -0.0875.
fn thin_rows(edit rng: random.Rng) -> List<Case> {
  var log = List<Case>()
  for customer in 0..2000 {
    shopper = if rng.chance(0.5) { kind(0.95, 0.6, 0.3) } else { kind(0.05, 0.2, 0.4) }
    is_given = rng.chance(shopper.coupon_chance)
    buys = if is_given { shopper.buys_with } else { shopper.buys_without }
    for _ in 0..5 {
      log.push(visit(customer, customer / 10, shopper.coupon_chance, is_given, rng.chance(buys)))
    }
  }

  log
}

test "drawn once, thin rows don't make the overall estimate lean" {
  set_time_limit(300s)
  var rng = random.new(1), score = Score {}, unnamed = Score {}
  for _ in 0..200 {
    log = thin_rows(edit rng)
    score.add(overall_for(200, log, drawn_once), 0.4, -0.0875)
    unnamed.add(overall_for(200, without_names(log), drawn_once), 0.4, -0.0875)
  }

  expect score.mean_reward().is_near(0.4, 0.02)
  expect unnamed.mean_reward().is_near(0.49, 0.01)
  expect score.rewards_held() >= 0.93 and score.gains_held() >= 0.93
}

data Shape { customers: Int, rows: Int, regulars_chance: F64 }

// One customer in ten is a regular, and half of all visits are theirs. Regulars are keener, and had
// their own chance of a coupon. Chances differ from visit to visit, and customers stray across
// rows.
fn uneven_customers(shape: Shape, drawn: Drawn, edit rng: random.Rng) -> List<Case> {
  var log = List<Case>()
  for customer in 0..shape.customers {
    is_regular = rng.chance(0.1)
    is_keen = rng.chance(if is_regular { 0.6 } else { 0.1 })
    (luck, home) = (rng.float(), rng.below(shape.rows))
    for _ in 0..if is_regular { 36 } else { 4 } {
      chance = (if is_regular { shape.regulars_chance } else { 0.6 }) * (0.5 + rng.float())
      is_given = if drawn == :per_customer { luck < chance } else { rng.chance(chance) }
      row = if rng.chance(0.5) { home } else { rng.below(shape.rows) }
      is_sale = is_keen and (is_given or rng.chance(0.5))
      log.push(visit(customer, row, chance, is_given, is_sale))
    }
  }

  log
}

test "the intervals are honest when customers differ in their visits, chances and rows" {
  set_time_limit(300s)
  (customers, rows) = each((15, 1), (100, 5), (400, 40))
  shape = Shape { customers, rows, regulars_chance: each(0.02, 0.5) }
  options = each(zero_to_one, drawn_once)

  // A keen customer always buys with a coupon, and half of the time without.
  true_reward = (0.6 + 0.1) / 2.0
  true_gain = 0.5 * (0.6 * (1.0 - shape.regulars_chance) + 0.1 * 0.4) / 2.0
  var rng = random.new(1), score = Score {}
  for _ in 0..100 {
    log = uneven_customers(shape, options.drawn, edit rng)
    score.add(overall_for(rows, log, options), true_reward, true_gain)
  }

  expect score.rewards_held() >= 0.93 and score.gains_held() >= 0.93
}
