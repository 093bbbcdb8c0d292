// What a replay finds.

// Each case is counted in `cases`, and in just one of the other three.
pub data Counts {
  cases: Size,
  agreed: Size,       // The log took the action that the table proposes.
  disagreed: Size,    // It could have taken that action, but took another.
  unsupported: Size,  // That action had no chance.
}

pub data RowReport {
  name: Text,
  action: Text,
  counts: Counts,
  unsupported_cases: List<Size>,  // Their positions in the log.
}

// `rows` has the table's rows in order, and then the default, whose name is "(default)".
pub data Report { counts: Counts, rows: List<RowReport> }
