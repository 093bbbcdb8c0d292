// Keeps track of which cases are from the same customer.

// A named customer's place in the whole log's roster. A Set has no room for more than a u32 counts.
pub type CustomerNumber = distinct u32

// Their place in the roster of one row, so that a list for a row needs no room for other customers.
pub type NumberInRow = distinct u32

// The customers of some cases. The whole log knows them by name. A row knows them by their numbers
// in the whole log's roster, so that each name is only kept once.
pub data Roster<K: Key> { named: Set<K> = Set(), unnamed: Size = 0 }

pub fn Roster.size(self) -> Size { @named.size + @unnamed }

// Notes an accepted case in the rosters of the whole log and of its row. Returns its customer's
// number in the row's, if it has a name. A case with none is a customer of its own.
pub fn note_customer(
  name: Text,
  edit whole: Roster<Text>,
  edit row: Roster<CustomerNumber>,
) -> NumberInRow? {
  claim leads_to(result, row.named, whole.named, name)
  claim is_noted(old whole, whole, if name == "" { none } else { some(name) })
  claim is_noted(old row, row, number_in_whole(result, row))

  if name.is_empty() {
    whole.unnamed += 1
    row.unnamed += 1
    return none
  }

  NumberInRow(row.add(CustomerNumber(whole.add(name))))
}

fn Roster.add<K: Key + Copy + Owned>(edit self, customer: read K) -> u32 {
  if @named.position(customer) is some(number) { return u32(number) }
  @named.add(customer)
  u32(@named.size - 1)
}

// Whether a customer's number in a row leads to this name, or is none and the name is empty.
pub spec fn leads_to(
  customer: NumberInRow?,
  numbers: Set<CustomerNumber>,
  names: Set<Text>,
  name: Text,
) -> Bool {
  number = customer else return name == ""
  in_row = Int(number)
  name != ""
    and in_row < numbers.size
    and Int(numbers.key_at(in_row)) < names.size
    and names.key_at(Int(numbers.key_at(in_row))) == name
}

// Whether a roster has had one more case, from this customer or from one with no name.
pub spec fn is_noted<K: Key + Copy>(before: Roster<K>, after: Roster<K>, customer: K?) -> Bool {
  if customer is some(key) {
    after.unnamed == before.unnamed
      and after.named.keys() == before.named.keys() + if before.named.has(key) { [] } else { [key] }
  } else {
    after.unnamed == before.unnamed + 1 and after.named.keys() == before.named.keys()
  }
}

pub spec fn number_in_whole(
  customer: NumberInRow?,
  row: Roster<CustomerNumber>,
) -> CustomerNumber? {
  row.named.keys().get(Int(try customer))
}
