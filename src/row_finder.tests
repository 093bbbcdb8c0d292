import ./rules { Value }

fn listing(test: Condition) -> Row { Row { name: "", when: [test], action: "a" } }

test "a case goes to the first row that lists it, however long the lists are" {
  size = each(1, 3, 100)
  evens = List.filled_by(size, at => "{2 * at}")
  finder = RowFinder.of(RuleTable {
    rows: [
      listing(:one_of("id", [])),
      listing(:one_of("id", evens + evens)),
      listing(:equals("id", "1")),
      listing(:one_of("id", List.filled_by(size + 1, at => "{at}") + [""])),
    ],
    default_action: "b",
  })

  values: List<Value> = [:text("{2 * size - 2}"), :text("1"), :text(""), :text("00"), :blank]
  expect values.map(value => finder.row_for(Map.of_pairs([("id", value)]))) == [1, 2, 3, 4, 4]
}
