// Plain values that a test can take as generated parameters, and turn into a log for `offers()`.
import rule_replay { Case, Drawn }
import ./helpers { logged, named }

pub type Tier = gold | blue | red

pub table Odds | coupon: F64 {
  never_given  | 0.0
  seldom       | 0.0625
  half         | 0.5
  mostly       | 0.75
  always_given | 1.0
}

pub type Name = nobody | ann | bob | cat

pub data Sketch { tier: Tier, odds: Odds, is_lucky: Bool, reward: i8, name: Name }

// Visits have the same `customer` if they're from one, and the same `draw` if they share their
// luck.
pub data Visit {
  tier: Tier,
  odds: Odds,
  is_lucky: Bool,
  reward: i8,
  name: Name,
  customer: Int,
  draw: Int,
}

pub table Style | has_names: Bool | drawn: Drawn {
  unnamed       | false           | :per_case
  drawn_afresh  | true            | :per_case
  drawn_once    | true            | :per_customer
}

pub fn Style.visits(self, sketches: [Sketch]) -> List<Visit> {
  List.filled_by(sketches.size, at => {
    Sketch { tier, odds, is_lucky, reward, name: given } = sketches[at]
    name = if @has_names { given } else { :nobody }
    customer = if name == :nobody { at } else { -Int(name) }
    draw = if @drawn == :per_customer { customer } else { at }
    Visit { tier, odds, is_lucky, reward, name, customer, draw }
  })
}

fn Visit.got_coupon(self) -> Bool { @odds.coupon == 1.0 or (@odds.coupon > 0.0 and @is_lucky) }

pub fn Visit.case(self) -> Case {
  action = if @got_coupon() { "coupon" } else { "nothing" }
  named(
    if @name == :nobody { "" } else { @name.name },
    logged(@tier.name, @odds.coupon, action, F64(@reward)),
  )
}

pub fn Visit.chance(self) -> F64 {
  if @tier == :red { 1.0 - @odds.coupon } else { @odds.coupon }
}

pub fn Visit.agrees(self) -> Bool { @got_coupon() == (@tier != :red) }
