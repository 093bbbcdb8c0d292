// What's kept of the cases of one row.
import ./report { Counts }
import ./roster { CustomerNumber, NumberInRow, Roster }

// A case in which the proposed action had a chance.
pub data Observation {
  position: Size,
  chance: F64,
  agrees: Bool,
  reward: F64,
  customer: NumberInRow?,  // It's none if they have no name.
}

// An unsupported case's reward isn't kept, so no estimate can use it.
pub data Group {
  observations: List<Observation> = [],
  unsupported: List<Size> = [],
  customers: Roster<CustomerNumber> = Roster {},  // Those of both kinds of case.
}

// An action that had one chance in four stands for four cases, in three of which it wasn't tried.
pub fn Observation.weight(self) -> F64 {
  if @agrees { 1.0 / @chance } else { 0.0 }
}

pub fn Observation.is_capped(self, cap: F64?) -> Bool {
  @agrees and cap is some(most) and @weight() > most
}

pub fn Observation.capped_weight(self, cap: F64?) -> F64 {
  // The cases that are listed as capped are cut to the cap, and no other case is changed.
  claim if @is_capped(cap) {
    identical(some(result), cap) and result < 1.0 / @chance
  } else {
    identical(result, if @agrees { 1.0 / @chance } else { 0.0 })
  }

  if cap is some(most) and @is_capped(cap) { most } else { @weight() }
}

pub fn Group.agreed(self) -> Size { @observations.count(seen => seen.agrees) }
pub fn Group.has_evidence(self) -> Bool { @agreed() > 0 }
pub fn Group.was_never_tried(self) -> Bool { not @observations.is_empty() and not @has_evidence() }

// The positions of the cases that count for less than their weight.
pub spec fn Group.capped(self, cap: F64?) -> [Size] {
  @observations.filter(seen => seen.is_capped(cap)).map(seen => seen.position)
}

// Counts the cases that an estimate can speak for.
pub fn Group.covered(self) -> Size {
  if @has_evidence() { @observations.size } else { 0 }
}

// Returns the positions of the cases whose weights are over the cap.
pub fn capped_cases(groups: [Group], cap: F64?) -> List<Size> {
  claim result == groups.flat_map(group => group.capped(cap))

  var positions = List<Size>()
  for group in groups {
    positions.append(
      group.observations.filter(seen => seen.is_capped(cap)).map(seen => seen.position)
    )
  }

  positions
}

pub fn counts_of(groups: [Group]) -> Counts {
  cases = groups.sum(group => group.observations.size + group.unsupported.size)
  agreed = groups.sum(group => group.agreed())
  unsupported = groups.sum(group => group.unsupported.size)
  Counts { cases, agreed, disagreed: cases - agreed - unsupported, unsupported }
}
