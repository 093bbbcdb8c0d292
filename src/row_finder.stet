// Finds a case's row as `RuleTable.row_for` does, in a time that doesn't grow with a list's length.
import ./promises { meets }
import ./rules { Condition, Facts, Row, RuleTable }

// A condition, with any list of values as a Set.
type Test = plain(Condition) | among(fact: Text, values: Set<Text>)

// It has a test for each condition of each row.
pub type RowFinder { rows: List<List<Test>> }

pub spec fn RowFinder.is_for(self, rules: RuleTable) -> Bool {
  opaque
  @rows.size == rules.rows.size and every at, tests in @rows { are_for(tests, rules.rows[at]) }
}

spec fn are_for(tests: [Test], row: Row) -> Bool {
  tests.size == row.when.size and every at, test in tests { test.is_for(row.when[at]) }
}

spec fn Test.is_for(self, condition: Condition) -> Bool {
  match self {
    :plain(same) => identical(same, condition)
    :among(fact, values) => {
      condition is :one_of(tested, listed)
        and fact == tested
        and every value: Text { values.has(value) == listed.has(value) }
    }
  }
}

pub fn RowFinder.of(rules: RuleTable) -> RowFinder {
  claim result.is_for(rules)

  RowFinder { rows: rules.rows.map(row => row.when.map(condition => Test.of(condition))) }
}

fn Test.of(condition: Condition) -> Test {
  claim result.is_for(condition)

  if condition is :one_of(fact, values) { :among(fact, Set.of(values)) } else { :plain(condition) }
}

pub fn RowFinder.row_for(self, facts: Facts) -> Size {
  claim result <= @rows.size
  claim every rules: RuleTable {
    if @is_for(rules) { result == rules.row_for(facts) }
  }

  @rows.find_where(tests => tests.all(test => test.holds(facts))) else @rows.size
}

fn Test.holds(self, facts: Facts) -> Bool {
  claim every condition: Condition {
    if @is_for(condition) { result == meets(facts, condition) }
  }

  match self {
    :plain(condition) => condition.holds(facts)
    :among(fact, values) => facts.get(fact) is some(:text(text)) and values.has(text)
  }
}
