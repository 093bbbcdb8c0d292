// Makes one estimate from the samples of one or more rows.
//
// It isn't the average of the rows' own estimates. When a heavy case turns up, it swells the total
// that its row divides by, so on average it gets less than its due. A small row then leans toward
// the cases that the old rules favored, and the average of a thousand such rows leans just as far.
//
// Instead, each case is given a guess at its reward that doesn't depend on its own luck, and one
// that agreed corrects the guess by its weight. That's right on average for a row of any size (it's
// a leave-one-out doubly robust estimate). The guesses are made of the rewards that agreed, so it
// comes to a weighted mean of those, with each weight multiplied by `Sample.adjustment`.
//
// If actions were drawn once for each customer, a case's luck is that of its customer's other cases
// too. So then its guess leaves them all out, and they're corrected together as one `Draw`.
import math
import ./groups { Group, Observation }
import ./options { Drawn }
import ./report { Interval }
import ./roster { CustomerNumber }
import ./sample { Sample, samples_of }
import ./totals { Measure, Totals }

pub data Pool {
  rows: List<Sample>,
  counted_cases: F64,  // What the adjusted weights add up to. It's about the number of cases.
  reward: F64,
  logged_reward: F64,
}

// A case's part of the estimate's weight, or of its weighted rewards, ignoring their signs.
type Part = of_weight | of_rewards

Part is Measure {
  Amount = F64
  zero = 0.0

  fn plus(total: F64, more: F64) -> F64 { total + more }

  inline fn of(self, pool: Pool, row: Sample, seen: Observation) -> F64 {
    match self {
      :of_weight => pool.share_of(row, seen)
      :of_rewards => pool.reward_size(row, seen)
    }
  }
}

// The customer who has the largest part of something. One with no name has only the one case.
pub data Lead { customer: CustomerNumber?, some_case: Size, part: F64 }

pub fn Pool.of(groups: [Group], cap: F64?, drawn: Drawn, reward_range: Interval?) -> Pool {
  rows = samples_of(groups, cap, drawn)
  counted_cases = rows.sum(row => row.counted_cases)
  reward = rows.sum(row => {
    row.size() / counted_cases * row.adjusted_sum(seen => seen.capped_weight(cap) * seen.reward)
  })

  logged_reward = rows.sum(row => row.share * row.logged_reward)
  Pool {
    rows,
    counted_cases,
    reward: within(reward_range, reward),
    logged_reward: within(reward_range, logged_reward),
  }
}

// A mean of rewards can only leave their range by rounding, as when it makes a rate just over 1.
fn within(range: Interval?, mean: F64) -> F64 {
  if range is some(known) { mean.clamp(known.low, known.high) } else { mean }
}

// Returns a case's part of the whole estimate. The parts of all the rows' cases add up to 1.
pub fn Pool.share_of(self, row: Sample, seen: Observation) -> F64 {
  row.size() / @counted_cases * row.adjustment(seen)
    * (seen.capped_weight(row.cap) / row.total_weight)
}

// Adds up the parts of each customer's cases.
fn Pool.shares(self) -> Totals<Part> { Totals.of(self, Part.of_weight) }

// Returns how many equally weighted customers would give as steady an estimate (Kish's formula).
pub fn Pool.effective_cases(self) -> F64 {
  var shares = @shares()
  squares = @rows.sum(row => {
    math.sum_of(row.observations, seen => shares.collect(row, seen).powi(2))
  })

  1.0 / squares
}

spec fn Pool.customers_share(self, row: Sample, seen: Observation) -> F64 {
  @shares().get(row, seen)
}

// Finds the customer who has the largest part of the estimate.
pub fn Pool.heaviest(self) -> Lead {
  claim every row in @rows {
    every seen in row.observations { not (@customers_share(row, seen) > result.part) }
  }

  claim result.part == 0.0 or any row in @rows {
    any seen in row.observations {
      seen.position == result.some_case
        and row.customer_of(seen) == result.customer
        and @customers_share(row, seen) == result.part
    }
  }

  @largest(@shares())
}

// Finds the customer whose weighted rewards are furthest from 0, with their part of all those
// distances.
pub fn Pool.largest_reward(self) -> Lead {
  lead = @largest(Totals.of(self, Part.of_rewards))
  total = math.sum_of(@rows, row => math.sum_of(row.observations, seen => @reward_size(row, seen)))
  Lead { ..lead, part: if total > 0.0 { lead.part / total } else { 0.0 } }
}

fn Pool.reward_size(self, row: Sample, seen: Observation) -> F64 {
  @share_of(row, seen) * seen.reward.abs()
}

// Finds the customer with the largest total. At a tie, it's the first, row by row.
inline fn Pool.largest(self, totals: Totals<Part>) -> Lead {
  var lead = Lead { customer: none, some_case: 0, part: 0.0 }
  for row in @rows {
    for seen in row.observations {
      part = totals.get(row, seen)
      if part > lead.part {
        lead = Lead { customer: row.customer_of(seen), some_case: seen.position, part }
      }
    }
  }

  lead
}

// Returns the position of a leading customer's earliest case that agreed.
pub fn Pool.position_of(self, lead: Lead) -> Size {
  if lead.customer is none { return lead.some_case }
  in_each_row = @rows.filter_map(row => {
    row.observations.first_where(
      seen => seen.agrees and row.customer_of(seen) == lead.customer
    )?.position
  })

  in_each_row.min() else panic("a customer has no part of an estimate unless they agreed")
}

// A gain comes from the cases in which the old rules do something else, and there are fewer of
// those in a row that's known to have had one agree. This returns by what fraction.
pub fn Pool.shrinkage(self) -> F64 {
  expected = math.sum_of(@rows, row => math.sum_of(row.observations, seen => 1.0 - seen.chance))
  lost = math.sum_of(@rows, row => {
    math.sum_of(row.observations, seen => seen.chance / row.chance_of_evidence - seen.chance)
  })

  if expected > 0.0 { lost / expected } else { 0.0 }
}

// Returns the fraction of an uncapped estimate's weight that's lost if each case is cut to a cap.
// Both parts are added up, since rounding would lose a small one that was found by subtraction.
pub fn Pool.weight_removed_by(self, cap: F64?) -> F64 {
  removed = @adjusted_sum(seen => seen.weight() - seen.capped_weight(cap))
  removed / (removed + @adjusted_sum(seen => seen.capped_weight(cap)))
}

fn Pool.adjusted_sum(self, amount: fn(Observation) -> F64) -> F64 {
  @rows.sum(row => row.size() * row.adjusted_sum(amount))
}

// Returns what the other draws suggest that this case would have earned under the table. That's
// what its row's estimate would be if all of its own draw had agreed, and had earned the overall
// reward.
pub fn Pool.guess_for(self, row: Sample, seen: Observation) -> F64 {
  if row.is_alone { return row.reward }  // The blend would give just this, more slowly.

  draw = row.draw_of(seen)
  reliance = draw.reliance_on(row.total_weight)
  from_row = reliance * (row.reward - @reward)
  from_itself = reliance * draw.weight / row.total_weight * (draw.reward - @reward)
  row.blend(row.reward, @reward + from_row - from_itself)
}
