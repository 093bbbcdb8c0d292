fn passes(test: Condition, value: Value) -> Bool { test.holds(Map.of_pairs([("x", value)])) }

test passes {
  :equals("x", "gold"), :text("gold")           => true
  :equals("x", "gold"), :text("Gold")           => false
  :equals("x", ""), :blank                      => false
  :one_of("x", ["gold", "blue"]), :text("blue") => true
  :one_of("x", ["gold", "blue"]), :text("red")  => false
  :one_of("x", []), :text("")                   => false
  :is_blank("x"), :blank                        => true
  :is_blank("x"), :text("")                     => false
  :is_blank("x"), :number(0.0)                  => false
}

test "each comparison is tried below, at and above its bound, and on a blank" {
  values: List<Value> = [:number(4.9), :number(5.0), :number(5.1), :blank]
  expect values.map(value => passes(:at_least("x", 5.0), value)) == [false, true, true, false]
  expect values.map(value => passes(:above("x", 5.0), value)) == [false, false, true, false]
  expect values.map(value => passes(:at_most("x", 5.0), value)) == [true, true, false, false]
  expect values.map(value => passes(:below("x", 5.0), value)) == [true, false, false, false]
}

fn offers() -> RuleTable {
  RuleTable {
    rows: [
      Row {
        name: "big gold",
        when: [:equals("tier", "gold"), :above("cart", 99.0)],
        action: "gift",
      },
      Row { name: "gold", when: [:equals("tier", "gold")], action: "coupon" },
    ],
    default_action: "nothing",
  }
}

fn shopper(tier: Str, cart: F64) -> Facts {
  Map.of_pairs([("tier", Value.text(tier)), ("cart", Value.number(cart))])
}

test "the first row whose conditions all hold takes a case, or else the default does" {
  rules = offers()
  expect rules.row_for(shopper("gold", 100.0)) == 0 and rules.action_at(0) == "gift"
  expect rules.row_for(shopper("gold", 99.0)) == 1 and rules.action_at(1) == "coupon"
  expect rules.row_for(shopper("blue", 100.0)) == 2 and rules.action_at(2) == "nothing"
}

test "a row with no conditions takes every case that reaches it" {
  var rules = offers()
  rules.rows.insert(1, Row { name: "anyone", when: [], action: "wave" })
  expect rules.row_for(shopper(each("gold", "blue"), 5.0)) == 1
}
