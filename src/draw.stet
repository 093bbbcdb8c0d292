// The cases of a row that share their luck, because the old rules drew their actions together.
import ./groups { Group, Observation }

// It's a single case, or all that a customer has in the row.
pub data Draw {
  first_case: Size? = none,  // Its position.
  cases: F64 = 0.0,
  chance: F64 = 0.0,         // That any of them would agree, which is the highest of their chances.
  weight: F64 = 0.0,         // Of those that agreed, after any cap.
  reward: F64 = 0.0,         // The weighted mean of those.
  missed_weight: F64 = 0.0,  // What the others would have weighed if they'd agreed.
}

pub fn Draw.of(seen: Observation, cap: F64?) -> Draw {
  Draw {
    first_case: seen.position,
    cases: 1.0,
    chance: seen.chance,
    weight: seen.capped_weight(cap),
    reward: if seen.agrees { seen.reward } else { 0.0 },
    missed_weight: if seen.agrees { 0.0 } else { 1.0 / seen.chance },
  }
}

// Returns one draw for each named customer in a row's roster.
pub fn customers_draws(group: Group, cap: F64?) -> List<Draw> {
  var draws = List.filled(group.customers.named.size, Draw {})
  for seen in group.observations {
    if seen.customer is some(customer) { draws[Int(customer)].add(Draw.of(seen, cap)) }
  }

  draws
}

fn Draw.add(edit self, other: Draw) {
  @first_case = @first_case else other.first_case
  @cases += other.cases
  @chance = max(@chance, other.chance)
  @weight += other.weight
  if other.weight > 0.0 { @reward += other.weight / @weight * (other.reward - @reward) }
  @missed_weight += other.missed_weight
}

// How far the guess at these cases' rewards goes by their row, and not by the whole table. A row
// says little about a kind of case that it could easily have missed.
pub fn Draw.reliance_on(self, row_weight: F64) -> F64 { row_weight / (row_weight + @missed_weight) }

// Returns how many cases the row's other draws stand for through the guess at this one. It's this
// one's own cases as far as the guess relies on the row, and the rest is left to its weight.
pub fn Draw.guessed_cases(self, row_weight: F64) -> F64 {
  reliance = @reliance_on(row_weight)
  reliance * @cases + (1.0 - reliance) * @weight
}
