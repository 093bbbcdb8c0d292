// Lemmas that show that the rows of a report add up to the whole.
part of replay

spec fn counts_group(line: RowReport, group: Group) -> Bool {
  line.counts.cases == group.observations.size + group.unsupported.size
    and line.counts.agreed == group.agreed()
    and adds_up(line.counts)
    and line.counts.unsupported == group.unsupported.size
}

proof fn rows_add_up(rows: [RowReport], groups: [Group]) {
  require rows.size == groups.size, every row, line in rows { counts_group(line, groups[row]) }
  claim rows.sum(line => line.counts.cases)
    == groups.sum(group => group.observations.size + group.unsupported.size)
  claim rows.sum(line => line.counts.agreed) == groups.sum(group => group.agreed())
  claim rows.sum(line => line.counts.disagreed)
    == rows.sum(line => line.counts.cases)
      - rows.sum(line => line.counts.agreed)
      - rows.sum(line => line.counts.unsupported)
  claim rows.sum(line => line.counts.unsupported) == groups.sum(group => group.unsupported.size)
  claim rows.sum(line => coverable(line)) == groups.sum(group => group.covered())

  if rows.size > 0 {
    rows_add_up(rows[..rows.size - 1], groups[..groups.size - 1])
  }
}

proof fn disclosures_add_up(rows: [RowReport], groups: [Group], cap: F64?) {
  require rows.size == groups.size
  require every row, line in rows { disclosed(line.finding) == groups[row].capped(cap) }
  claim rows.flat_map(line => disclosed(line.finding))
    == groups.flat_map(group => group.capped(cap))

  if rows.size > 0 {
    disclosures_add_up(rows[..rows.size - 1], groups[..groups.size - 1], cap)
  }
}
