// Adds up an amount over each customer's cases, whichever rows they're in. A case with no name is a
// customer of its own, so its total is just its own amount, and isn't kept.
import ./by_customer { ByCustomer }
import ./groups { Observation }
import ./pool { Pool }
import ./sample { Sample }

// Something that each case has an amount of. It's a trait so that `Totals` can keep it, and ask it
// about the cases with no name. A stored function would take a call for each one, which is slower.
pub trait Measure: Plain {
  type Amount: Plain
  const zero: Self.Amount
  plus(total: Self.Amount, more: Self.Amount) -> Self.Amount
  of(self, pool: Pool, row: Sample, seen: Observation) -> Self.Amount
}

pub type Totals<M: Measure> { pool: read Pool, measure: M, named: ByCustomer<M.Amount> }

pub inline fn Totals.of(pool: Pool, measure: M) -> Totals<M> {
  var named = if pool.rows.size == 1 {
    ByCustomer.within_row(M.zero)
  } else {
    ByCustomer.across_rows(M.zero)
  }

  for row in pool.rows {
    if row.customers.is_empty() { continue }
    for seen in row.observations {
      edit total = named.entry(row, seen) else continue
      total = M.plus(total, measure.of(pool, row, seen))
    }
  }

  Totals { pool, measure, named }
}

// Returns the total of this case's customer.
pub inline fn Totals.get(self, row: Sample, seen: Observation) -> M.Amount {
  @named.get(row, seen) else @measure.of(@pool, row, seen)
}

// Does the same, and leaves zero for their other cases. So a sum over the cases has each total
// once.
pub inline fn Totals.collect(edit self, row: Sample, seen: Observation) -> M.Amount {
  edit total = @named.get(row, seen) else return @measure.of(@pool, row, seen)
  replace(edit total, M.zero)
}
