// Amounts of money, percentages, and the only roundings that the library makes.

pub type Money = Decimal(2)
pub type Amount = Money where it >= 0, "can't be negative"

// A percentage as people write it, so 2.5 is two and a half percent.
pub type Percent = Decimal(4)
pub type Rate = Percent where 0 <= it <= 100, "must be from 0 to 100"

pub fn percent(value: Percent) -> Text { "{value.text().without_trailing_zeros()}%" }

// The `units` of 100 percent.
pub const whole = 1_000_000

// Returns `rate` percent of `amount`, to the nearest cent. Half a cent goes to the customer.
pub fn percent_of(amount: Amount, rate: Rate) -> Amount {
  claim is_nearest_cent(result.units, amount.units * rate.units)
  claim result <= amount

  amount.mul_div(rate.units, whole, :half_up) else never
}

// Whether `cents` is the rounding of `exact`, which is in millionths of a cent.
pub spec fn is_nearest_cent(cents: Int, exact: Int) -> Bool {
  -500_000 < cents * 1_000_000 - exact <= 500_000
}

pub spec fn nearest_cent(exact: Int) -> Int {
  claim is_nearest_cent(result, exact)

  (exact + 500_000).floor_div(1_000_000)
}

test "a rebate is rounded to the nearest cent, and half a cent goes up" {
  expect percent_of(1000, 2.5) == 25
  expect percent_of(0.49, 1) == 0
  expect percent_of(0.50, 1) == 0.01
  expect percent_of(Money.units(Int.max_value()), 100) == Money.units(Int.max_value())
}
