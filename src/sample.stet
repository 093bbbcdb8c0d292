// Reweights a row's cases, so that those which agree with the table stand for them all.
import math
import ./draw { Draw, customers_draws }
import ./groups { Group, Observation }
import ./options { Drawn }
import ./roster { CustomerNumber }

// The supported cases of a row, at least one of which agrees with the table.
pub data Sample {
  observations: [Observation],
  customers: read Set<CustomerNumber>,  // The named ones of the row's roster.
  draws: List<Draw>,  // One for each of those if actions were drawn once, and else none.
  is_alone: Bool,  // No other row is being estimated with it.
  cap: F64?,
  share: F64,  // The row's part of all the cases that are being estimated.
  total_weight: F64,
  uncapped_weight: F64,
  reward: F64,                    // The weighted mean of the cases that agree.
  logged_reward: F64,             // The plain mean of all the cases.
  chance_of_evidence: F64 = 0.0,  // The chance that any case would agree.
  guessed_cases: F64 = 0.0,       // The sum of its draws'.

  // How many cases the row counts for. It's more than its size if its heavy cases were lucky.
  counted_cases: F64 = 0.0,
}

// Returns a sample for each row that has evidence.
pub fn samples_of(groups: [Group], cap: F64?, drawn: Drawn) -> List<Sample> {
  cases = estimated_cases(groups)
  var samples = List<Sample>()
  for group in groups {
    if group.has_evidence() { samples.push(Sample.of(group, cap, drawn, cases)) }
  }

  samples
}

// Counts the cases that an estimate for these rows speaks for.
pub fn estimated_cases(groups: [Group]) -> Size { groups.sum(group => group.covered()) }

fn Sample.of(group: Group, cap: F64?, drawn: Drawn, all_cases: Size) -> Sample {
  observations = group.observations[..]
  size = F64(observations.size)
  total_weight = math.sum_of(observations, seen => seen.capped_weight(cap))
  var sample = Sample {
    observations,
    customers: group.customers.named,
    draws: match drawn {
      :per_case => []
      :per_customer => customers_draws(group, cap)
    },
    is_alone: observations.size == all_cases,
    cap,
    share: size / F64(all_cases),
    total_weight,
    uncapped_weight: math.sum_of(observations, seen => seen.weight()),
    // Dividing by the weights, and not by the size, keeps this among the rewards that were seen.
    reward: math.sum_of(observations, seen => seen.capped_weight(cap) * seen.reward) / total_weight,
    logged_reward: math.sum_of(observations, seen => seen.reward) / size,
  }

  // A cap doesn't change the log's luck, so the guesses rely on the row's uncapped weight.
  for seen in observations {
    draw = sample.draw_begun_by(seen) else continue
    sample.chance_of_evidence += draw.chance * (1.0 - sample.chance_of_evidence)
    sample.guessed_cases += draw.guessed_cases(sample.uncapped_weight)
  }

  sample.counted_cases = size * sample.adjusted_sum(seen => seen.capped_weight(cap))
  sample
}

pub fn Sample.size(self) -> F64 { F64(@observations.size) }

// Returns a case's customer, if they're named.
pub fn Sample.customer_of(self, seen: Observation) -> CustomerNumber? {
  @customers.key_at(Int(try seen.customer))
}

// Whether a case's action was drawn together with those of its customer's other cases.
pub fn Sample.shares_luck(self, seen: Observation) -> Bool {
  seen.customer is not none and not @draws.is_empty()
}

pub fn Sample.draw_of(self, seen: Observation) -> Draw {
  if seen.customer is some(customer) and @shares_luck(seen) {
    @draws[Int(customer)]
  } else {
    Draw.of(seen, @cap)
  }
}

// Returns a case's draw if it's the first case in it, so a loop over the cases meets each draw
// once.
pub fn Sample.draw_begun_by(self, seen: Observation) -> Draw? {
  draw = @draw_of(seen)
  if draw.first_case == seen.position { draw } else { none }
}

// Goes by the row's own figure as far as the row is the whole estimate, so a row alone gets just
// its own. That's the steadier figure, and its lean only matters when many rows repeat it.
pub fn Sample.blend(self, own: F64, pooled: F64) -> F64 { @share * own + (1.0 - @share) * pooled }

// Returns what a case's weight is multiplied by when its row is pooled with others. It's near 1 in
// a row with plenty of evidence.
pub fn Sample.adjustment(self, seen: Observation) -> F64 {
  if @is_alone { return 1.0 }

  // A draw counts for its weight, and through the guesses at all of the row's draws but itself.
  draw = @draw_of(seen)
  cases = draw.weight + (@guessed_cases - draw.guessed_cases(@uncapped_weight))

  // A row is only estimated if some case agreed, and mustn't also stand for those where none did.
  @blend(1.0, @chance_of_evidence * cases / @size())
}

// Adjusts each case's amount and adds them up, as a fraction of the row's weight.
pub fn Sample.adjusted_sum(self, amount: fn(Observation) -> F64) -> F64 {
  math.sum_of(@observations, seen => @adjustment(seen) * amount(seen)) / @total_weight
}
