// Exact amounts in one currency, and shares of them.

pub type Money = Decimal(2)
pub type Amount = Money where it >= 0, "can't be negative"

pub type Hundredths = Decimal(2)
pub type Percent = Hundredths where 0 <= it <= 100, "must be from 0 to 100"

// Whether `rounded` is within half a cent of `part / whole` of the amount, and above it in a tie.
pub spec fn is_share(rounded: Money, amount: Money, part: Int, whole: Int) -> Bool {
  -whole < 2 * (rounded.units * whole - amount.units * part) <= whole
}

// Returns `part / whole` of the amount, to the nearest cent. Half a cent rounds up.
pub fn share(amount: Amount, part: Int, whole: Int) -> Amount {
  require 0 <= part <= whole and whole > 0
  claim result <= amount
  claim is_share(result, amount, part, whole)

  amount.mul_div(part, whole, :half_up) else never
}

pub fn percent_of(amount: Amount, percent: Percent) -> Amount {
  claim result <= amount
  claim is_share(result, amount, percent.units, 10_000)

  share(amount, percent.units, 10_000)
}

expect percent_of(90_000, 17.5) == 15_750
expect percent_of(0.01, 50) == 0.01 and percent_of(0.01, 49.99) == 0
expect share(100, 1, 3) == 33.33 and share(100, 2, 3) == 66.67

test "the largest amount doesn't overflow" {
  largest = Money.units(Int.max_value())
  expect percent_of(largest, 100) == largest
}
