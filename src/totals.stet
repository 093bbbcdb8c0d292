// Adds up an amount over each customer's cases, whichever rows they're in.
import ./groups { Observation }
import ./sample { Sample }

// Only customers with a name are kept. For any other, the total is just their case's own amount.
pub type Totals<T: Plain> { zero: T, is_within_row: Bool, by_customer: List<T> = [] }

// Makes totals for the cases of one row, whose size doesn't grow with the other rows' customers.
pub fn Totals.within_row(zero: T) -> Totals<T> { Totals { zero, is_within_row: true } }

pub fn Totals.across_rows(zero: T) -> Totals<T> { Totals { zero, is_within_row: false } }

// Returns the total of this case's customer to be changed, if they have a name.
pub inline fn Totals.entry(edit self, row: Sample, seen: Observation) -> edit T? {
  at = try @index_of(row, seen)
  @by_customer.grow_to(at + 1, @zero)
  @by_customer[at]
}

inline fn Totals.index_of(self, row: Sample, seen: Observation) -> Size? {
  in_row = try seen.customer
  if @is_within_row { Int(in_row) } else { Int(try row.customer_of(seen)) }
}

pub fn Totals.of(rows: [Sample], zero: T, add: fn(T, Sample, Observation) -> T) -> Totals<T> {
  var totals = if rows.size == 1 { Totals.within_row(zero) } else { Totals.across_rows(zero) }
  for row in rows {
    if row.customers.is_empty() { continue }
    for seen in row.observations {
      edit total = totals.entry(row, seen) else continue
      total = add(total, row, seen)
    }
  }

  totals
}

// Returns the total of this case's customer, if they have a name.
pub inline fn Totals.get(self, row: Sample, seen: Observation) -> T? {
  @by_customer[try @index_of(row, seen)]
}

// Does the same, and leaves zero for their other cases. So a sum over the cases has each total
// once.
pub inline fn Totals.collect(edit self, row: Sample, seen: Observation) -> T? {
  at = try @index_of(row, seen)
  replace(edit @by_customer[at], @zero)
}
