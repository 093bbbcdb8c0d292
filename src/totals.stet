// Adds up an amount over each customer's cases, whichever rows they're in.
import ./groups { Observation }
import ./sample { Sample }

// Only customers with a name are kept. For any other, the total is just their case's own amount.
pub type Totals<T: Plain> { zero: T, by_customer: List<T> }

pub fn Totals.of(rows: [Sample], zero: T, add: fn(T, Sample, Observation) -> T) -> Totals<T> {
  var by_customer = List<T>()
  for row in rows {
    if row.customers.is_empty() { continue }
    for seen in row.observations {
      customer = row.customer_of(seen) else continue
      by_customer.grow_to(customer + 1, zero)
      by_customer[customer] = add(by_customer[customer], row, seen)
    }
  }

  Totals { zero, by_customer }
}

// Returns the total of this case's customer, if they have a name.
pub fn Totals.get(self, row: Sample, seen: Observation) -> T? {
  @by_customer[try row.customer_of(seen)]
}

// Does the same, and leaves zero for their other cases. So a sum over the cases has each total
// once.
pub fn Totals.collect(edit self, row: Sample, seen: Observation) -> T? {
  customer = try row.customer_of(seen)
  replace(edit @by_customer[customer], @zero)
}
