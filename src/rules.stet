// A proposed rule table, and which of its rows a case belongs to.
import ./promises { meets }

// A fact that was known when a decision was made. One that had no value is `:blank`.
pub type Value = number(F64) | text(Text) | blank

pub type Facts = Map<Text, Value>

// A test of one fact, which is named first. A blank fact passes only `:is_blank`.
pub type Condition =
  | equals(Text, Text)
  | one_of(Text, List<Text>)
  | at_least(Text, F64)
  | above(Text, F64)
  | at_most(Text, F64)
  | below(Text, F64)
  | is_blank(Text)

// A row matches a case if all of its conditions hold.
pub data Row { name: Text, when: List<Condition>, action: Text }

// A case belongs to the first row that matches it, or else to the default.
pub data RuleTable { rows: List<Row>, default_action: Text }

// Returns the position of the row that a case belongs to. The default's is `rows.size`. This reads
// through each list of values, so a replay uses a `RowFinder`.
pub fn RuleTable.row_for(self, facts: Facts) -> Size {
  claim result <= @rows.size
  claim if result < @rows.size {
    every test in @rows[result].when { meets(facts, test) }
  }

  claim every earlier in @rows[..result] {
    any test in earlier.when { not meets(facts, test) }
  }

  @rows.find_where(row => row.when.all(test => test.holds(facts))) else @rows.size
}

// Returns the action of the row at a position that `row_for` gave.
pub fn RuleTable.action_at(self, row: Size) -> Str {
  require row <= @rows.size

  if row < @rows.size { @rows[row].action } else { @default_action }
}

internal fn Condition.holds(self, facts: Facts) -> Bool {
  claim result == meets(facts, self)

  value = facts.get(@fact()) else return false
  match self {
    :equals(_, wanted) => value is :text(text) and text == wanted
    :one_of(_, wanted) => value is :text(text) and wanted.has(text)
    :at_least(_, bound) => value is :number(number) and number >= bound
    :above(_, bound) => value is :number(number) and number > bound
    :at_most(_, bound) => value is :number(number) and number <= bound
    :below(_, bound) => value is :number(number) and number < bound
    :is_blank(_) => value is :blank
  }
}

// Returns false if a comparison meets anything but a number, or a test of text meets a number.
internal fn Condition.can_test(self, value: Value) -> Bool {
  if value is :blank { return true }
  match self {
    :equals(_, _) | :one_of(_, _) => value is :text(_)
    :at_least(_, _) | :above(_, _) | :at_most(_, _) | :below(_, _) => {
      value is :number(number) and not number.is_nan()
    }
    :is_blank(_) => true
  }
}

internal fn Condition.fact(self) -> Str {
  match self {
    :equals(fact, _) => fact
    :one_of(fact, _) => fact
    :at_least(fact, _) | :above(fact, _) | :at_most(fact, _) | :below(fact, _) => fact
    :is_blank(fact) => fact
  }
}

internal fn Condition.has_nan_bound(self) -> Bool {
  match self {
    :at_least(_, bound) | :above(_, bound) | :at_most(_, bound) | :below(_, bound) => bound.is_nan()
    :equals(_, _) | :one_of(_, _) | :is_blank(_) => false
  }
}

// A table that splits its cases at a bound leaves no number on both sides of it, or on neither.
pub proof fn a_bound_splits_numbers(facts: Facts, fact: Text, bound: F64) {
  require facts.get(fact) is some(:number(number)) and not number.is_nan(), not bound.is_nan()
  claim Condition.at_least(fact, bound).holds(facts) != Condition.below(fact, bound).holds(facts)
  claim Condition.at_most(fact, bound).holds(facts) != Condition.above(fact, bound).holds(facts)
}

// A blank is never taken for 0 or for an empty text.
pub proof fn a_blank_passes_only_is_blank(facts: Facts, test: Condition) {
  require facts.get(test.fact()) is some(:blank)
  claim test.holds(facts) == (test is :is_blank(_))
}
