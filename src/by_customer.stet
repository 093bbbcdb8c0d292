// Keeps a value for each named customer of some rows.
import ./groups { Observation }
import ./sample { Sample }

pub type ByCustomer<T: Plain> { zero: T, is_within_row: Bool, values: List<T> = [] }

// This is for the cases of just one row, and doesn't grow with the other rows' customers.
pub fn ByCustomer.within_row(zero: T) -> ByCustomer<T> { ByCustomer { zero, is_within_row: true } }

pub fn ByCustomer.across_rows(zero: T) -> ByCustomer<T> {
  ByCustomer { zero, is_within_row: false }
}

// Returns the value of this case's customer to be changed, if they have a name. It starts at zero.
pub inline fn ByCustomer.entry(edit self, row: Sample, seen: Observation) -> edit T? {
  at = try @index_of(row, seen)
  @values.grow_to(at + 1, @zero)
  @values[at]
}

// Returns the value that `entry` made for this case's customer, if they have a name.
pub inline fn ByCustomer.get(self, row: Sample, seen: Observation) -> edit T? {
  if @index_of(row, seen) is some(at) { @values[at] } else { none }
}

inline fn ByCustomer.index_of(self, row: Sample, seen: Observation) -> Size? {
  in_row = try seen.customer
  if @is_within_row { Int(in_row) } else { Int(try row.customer_of(seen)) }
}
