// However finely a table is divided, its estimate mustn't lean, look surer than the log allows, or
// carry the wrong warning.
import rule_replay { Case, Estimate }
import ./helpers { doubts_weights, holds, is_close, logged, overall_for, shoppers, shrinkage_in }

// The old rules roll a four-sided die, and give a coupon on this many of its sides.
type Sides = Int where 1 <= it <= 4

data Shopper { sides: Sides, buys_with: Bool, buys_without: Bool }

type Store = List<Shopper> where 1 <= it.size <= 3

// Returns a store's cases for one of the ways that its dice could fall, a roll to each digit.
fn one_run(store: Store, rolls: Size, tier: Str) -> List<Case> {
  List.filled_by(store.size, i => {
    shopper = store[i]
    is_given = rolls / 4.pow(i) % 4 < shopper.sides
    (action, buys) = if is_given {
      ("coupon", shopper.buys_with)
    } else {
      ("nothing", shopper.buys_without)
    }

    logged(tier, F64(shopper.sides) / 4.0, action, if buys { 1.0 } else { 0.0 })
  })
}

const runs = 4.pow(3)

// Gives each store a row for every run of luck. Each turns up just as often as it should, so the
// log has no noise in it.
fn every_run(stores: [Store]) -> List<List<Case>> {
  List.filled_by(stores.size * runs, row => one_run(stores[row / runs], row, "{row}"))
}

fn overall_of_rows(rows: [List<Case>]) -> Estimate {
  overall_for(rows.size, rows.flat_map(cases => cases))
}

test "with no noise, the overall estimate is what the covered cases would earn" (
  stores: [Store; 2],
) {
  rows = every_run(stores)
  var covered = 0, sales = 0
  for row, cases in rows {
    if cases.any(case => case.action == "coupon") {
      covered += cases.size
      sales += stores[row / runs].count(shopper => shopper.buys_with)
    }
  }

  overall = overall_of_rows(rows)
  expect overall.cases == covered

  // It may be off by as much as one row is worth, since that fades as rows are added.
  expect overall.reward.value.is_near(F64(sales) / F64(covered), 3.0 / F64(covered))
}

// Only a coupon makes these shoppers buy, so the plan gains a sale whenever the old rules give
// none.
test "with no noise, a gain has an interval just if it's within a twentieth of the plan's" (
  shoppers_by_store: [Store; 2],
) {
  var stores = shoppers_by_store
  for edit store in stores {
    store = store.map(shopper => Shopper { ..shopper, buys_with: true, buys_without: false })
  }

  rows = every_run(stores)
  var sides_missed = 0
  for row, cases in rows {
    if cases.any(case => case.action == "coupon") {
      sides_missed += stores[row / runs].sum(shopper => 4 - shopper.sides)
    }
  }

  overall = overall_of_rows(rows)
  true_gain = F64(sides_missed) / 4.0 / F64(overall.cases)
  expect (overall.gain.interval is not none) == (overall.gain.value >= 0.95 * true_gain - 1e-9)
  expect (overall.gain.interval is none) == (shrinkage_in(overall) is not none)
  if shrinkage_in(overall) is some(shrinkage) {
    expect is_close(overall.gain.value, (1.0 - shrinkage) * true_gain)
  }
}

test "with no noise, the weights are doubted only if the probabilities are wrong" (store: Store) {
  var rows = every_run([store])
  expect not doubts_weights(overall_of_rows(rows))

  // Now each row also has three cases that are said to be coin tosses, and all got a coupon.
  for row, edit cases in rows { cases += shoppers("{row}", 3, 0.5, "coupon", 0) }
  expect doubts_weights(overall_of_rows(rows))
}

type Few = Int where 0 <= it <= 5
type Rows = Int where 1 <= it <= 150

// Each of these rows has some cases that were tried, and some that hardly had a chance.
data Chain { rows: Rows, buyers: Few, others: Few, untried: Few }

test "the intervals allow for anything that untried cases might earn, however they're spread" (
  first: Chain,
  second: Chain,
) {
  var log = List<Case>()
  rows = first.rows + second.rows
  for row in 0..rows {
    chain = if row < first.rows { first } else { second }
    log += shoppers("{row}", 1 + chain.buyers + chain.others, 1.0, "coupon", chain.buyers)
    log += shoppers("{row}", chain.untried, 1e-6, "nothing", 0)
  }

  overall = overall_for(rows, log)
  untried = F64(log.count(case => case.action == "nothing")) / F64(log.size)
  for gain in [0.0, untried] {
    expect holds(overall.reward, overall.logged_reward + gain) and holds(overall.gain, gain)
  }
}
