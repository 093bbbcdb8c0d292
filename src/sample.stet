// Reweights a row's cases, so that those which agree with the table stand for them all.
import math
import ./groups { Group, Observation }
import ./roster { Roster }

// The supported cases of a row, at least one of which agrees with the table.
pub data Sample {
  observations: [Observation],
  roster: read Roster,
  customers: List<Size>,  // For each name in the roster, a number that's the same in every row.
  cap: F64?,
  share: F64,  // The row's part of all the cases that are being estimated.
  total_weight: F64,
  reward: F64,              // The weighted mean of the cases that agree.
  logged_reward: F64,       // The plain mean of all the cases.
  chance_of_evidence: F64,  // The chance that any case would agree.
  reliance: F64,            // The sum of `reliance_on` over its cases.

  // How many cases the row counts for. It's more than its size if its heavy cases were lucky.
  counted_cases: F64 = 0.0,
}

// Returns a sample for each row that has evidence.
pub fn samples_of(groups: [Group], cap: F64?) -> List<Sample> {
  cases = estimated_cases(groups)
  var samples = List<Sample>(), everyone = Roster {}
  for group in groups {
    if not group.has_evidence() { continue }
    customers = group.customers.names.filter_map(name => everyone.add(name))
    samples.push(Sample.of(group, customers, cap, cases))
  }

  samples
}

// Counts the cases that an estimate for these rows speaks for.
pub fn estimated_cases(groups: [Group]) -> Size { groups.sum(group => group.covered()) }

fn Sample.of(group: Group, take customers: List<Size>, cap: F64?, all_cases: Size) -> Sample {
  observations = group.observations[..]
  size = F64(observations.size)
  total_weight = math.sum_of(observations, seen => seen.capped_weight(cap))

  // These describe the log's luck, so a cap doesn't change them.
  uncapped_weight = math.sum_of(observations, seen => seen.weight())
  var chance_of_evidence = 0.0, reliance = 0.0
  for seen in observations {
    chance_of_evidence += seen.chance * (1.0 - chance_of_evidence)
    reliance += seen.reliance_on(uncapped_weight)
  }

  var sample = Sample {
    observations,
    roster: group.customers,
    customers,
    cap,
    share: size / F64(all_cases),
    total_weight,
    // Dividing by the weights, and not by the size, keeps this among the rewards that were seen.
    reward: math.sum_of(observations, seen => seen.capped_weight(cap) * seen.reward) / total_weight,
    logged_reward: math.sum_of(observations, seen => seen.reward) / size,
    chance_of_evidence,
    reliance,
  }

  sample.counted_cases = size * sample.adjusted_sum(seen => seen.capped_weight(cap))
  sample
}

pub fn Sample.size(self) -> F64 { F64(@observations.size) }

// Returns the number that a case's customer has in every row, if they have a name.
pub fn Sample.customer_of(self, seen: Observation) -> Size? { @customers[try seen.customer] }

// Goes by the row's own figure as far as the row is the whole estimate, so a row alone gets just
// its own. That's the steadier figure, and its lean only matters when many rows repeat it.
pub fn Sample.blend(self, own: F64, pooled: F64) -> F64 { @share * own + (1.0 - @share) * pooled }

// Returns what a case's weight is multiplied by when its row is pooled with others. It's near 1 in
// a row with plenty of evidence.
pub fn Sample.adjustment(self, seen: Observation) -> F64 {
  // A case counts for its weight, and through the guesses at all of the row's cases but itself.
  cases = seen.capped_weight(@cap) + (@reliance - 1.0)

  // A row is only estimated if some case agreed, and mustn't also stand for those where none did.
  @blend(1.0, @chance_of_evidence * cases / @size())
}

// Adjusts each case's amount and adds them up, as a fraction of the row's weight.
pub fn Sample.adjusted_sum(self, amount: fn(Observation) -> F64) -> F64 {
  math.sum_of(@observations, seen => @adjustment(seen) * amount(seen)) / @total_weight
}
