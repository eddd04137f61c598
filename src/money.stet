// Exact amounts of money, and the ways that they're divided.

// An amount in any one currency that has up to two decimal places.
pub type Money = Decimal(2)

// A Money holds about 92 times this much, which leaves room to add up a project's figures.
pub const max_amount: Money = 1_000_000_000_000_000

// A revised price or a part of one. New work can take that above `max_amount`.
pub type NonNegativeMoney = Money where it >= 0

// A price or a payment that comes from outside.
pub type Amount = Money where 0 <= it <= max_amount

pub type Percent = Int where 0 <= it <= 100

// Returns `part / whole` of an amount, rounded down to a cent.
pub fn fraction_of(amount: Money, part: Int, whole: Int) -> Money {
  require amount >= 0, 0 <= part <= whole, whole > 0
  claim 0 <= result <= amount
  claim result.units * whole <= amount.units * part < (result.units + 1) * whole

  amount.mul_div(part, whole, :floor) else never
}

// Whether a share is less than a cent from `weight / whole` of the amount.
pub spec fn is_fair_share(share: Money, amount: Money, weight: Money, whole: Money) -> Bool {
  -whole.units < share.units * whole.units - amount.units * weight.units < whole.units
}

// Splits an amount in proportion to the weights, into shares that add up to it exactly.
pub fn split(amount: Money, weights: [Money]) -> List<Money> {
  proved require amount >= 0, weights.all(weight => weight >= 0)
  proved require amount == 0 or weights.sum() > 0
  claim result.size == weights.size and result.sum() == amount
  claim every i, share in result {
    share >= 0 and if weights[i] == 0 { share == 0 }
  }

  claim if weights.sum() > 0 {
    every i, share in result { is_fair_share(share, amount, weights[i], weights.sum()) }
  }

  claim if amount <= weights.sum() {
    every i, share in result { share <= weights[i] }
  }

  if amount == 0 { return List.filled(weights.size, Money(0)) }
  amount.split_by_weights(weights.map(weight => weight.units)) else panic("a weight is positive")
}

expect fraction_of(0.99, 1, 2) == 0.49
expect fraction_of(max_amount, 99, 100) == 990_000_000_000_000
expect split(1, [5, 0, 5, 5]) == [0.34, 0, 0.33, 0.33]
expect split(0, [0, 0]) == [0, 0]
