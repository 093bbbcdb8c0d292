// Keeps track of which cases are from the same customer.

// A named customer's place in a roster. A Set has no room for more than this can count.
pub type CustomerNumber = u32

// The customers of some cases. The whole log knows them by name. A row knows them by their numbers
// in the whole log's roster, so that each name is only kept once.
pub data Roster<K: Key> { named: Set<K> = Set(), unnamed: Size = 0 }

// Notes a case from a named customer, who may have come before.
pub fn Roster.add<K: Key + Copy + Owned>(edit self, customer: read K) -> CustomerNumber {
  if @named.position(customer) is some(number) { return u32(number) }
  @named.add(customer)
  u32(@named.size - 1)
}

// A case with no name is a customer of its own.
pub fn Roster.add_unnamed(edit self) { @unnamed += 1 }

pub fn Roster.size(self) -> Size { @named.size + @unnamed }
