// Exact amounts in one currency, and shares of them.

pub type Money = Decimal(2)
pub type Amount = Money where it >= 0

pub type Percentage = Decimal(2)
pub type Percent = Percentage where 0 <= it <= 100

// The whole number that's nearest to a fraction. A half rounds up.
pub spec fn nearest(numerator: Int, denominator: Int) -> Int {
  require denominator > 0

  (2 * numerator + denominator) / (2 * denominator)
}

// Returns `part / whole` of an amount, to the nearest cent. Half a cent rounds up.
pub fn share(amount: Amount, part: Int, whole: Int) -> Amount {
  require 0 <= part <= whole and whole > 0
  claim result.units == (2 * amount.units * part + whole) / (2 * whole)
  claim result <= amount

  amount.mul_div(part, whole, :half_up) else never
}

pub fn percent_of(amount: Amount, percent: Percent) -> Amount {
  claim result.units == (amount.units * percent.units + 5000) / 10_000
  claim result <= amount

  share(amount, percent.units, 10_000)
}

expect share(10, 1, 3) == 3.33
expect share(10, 2, 3) == 6.67
expect share(0.01, 1, 2) == 0.01
expect percent_of(80, 12.5) == 10
expect percent_of(Money.units(Int.max_value()), 100) == Money.units(Int.max_value())
