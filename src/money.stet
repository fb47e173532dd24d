// Amounts of money, in whole cents, and percentages.

pub type Money = Decimal(2)

// The most that an invoice's prices may come to. Not far above this, the older routine's floats
// can't tell one cent from the next, so there would be no old figures to compare with.
pub const max_amount: Money = 1_000_000_000_000

pub type Amount = Money where 0 <= it <= max_amount

// The currencies that don't have two decimal places.
const without_cents: List<Text> = [
  "BHD", "BIF", "CLF", "CLP", "DJF", "GNF", "IQD", "ISK", "JOD", "JPY", "KMF", "KRW", "KWD", "LYD",
  "OMR", "PYG", "RWF", "TND", "UGX", "UYI", "UYW", "VND", "VUV", "XAF", "XOF", "XPF",
]

pub fn has_cents(currency: Str) -> Bool { not without_cents.has(currency.upper_ascii()) }

pub type Percent = Decimal(4) where 0 <= it <= 100

// 100%, in a Percent's units.
pub const hundred_percent = 1_000_000

// Says that `rounded` is `numerator / denominator` cents, to the nearest cent with a half going up.
pub spec fn is_rounded(rounded: Money, numerator: Int, denominator: Int) -> Bool {
  -denominator < 2 * (rounded.units * denominator - numerator) <= denominator
}

// Says that `amount` is less than a cent from `numerator / denominator` cents.
pub spec fn is_near(amount: Money, numerator: Int, denominator: Int) -> Bool {
  -denominator < amount.units * denominator - numerator < denominator
}

// Returns the fraction `part / whole` of an amount, to the nearest cent.
pub fn fraction(amount: Amount, part: Int, whole: Int) -> Amount {
  require 0 <= part <= whole and whole > 0

  claim is_rounded(result, amount.units * part, whole)
  claim result <= amount

  amount.mul_div(part, whole, :half_up) else never
}

// Two fractions that are in order and at most `gap` cents apart are still so once they're rounded.
pub proof fn rounding_keeps_order(
  low: Money,
  high: Money,
  small: Int,
  large: Int,
  whole: Int,
  gap: Int,
) {
  require whole > 0, is_rounded(low, small, whole), is_rounded(high, large, whole)
  require 0 <= large - small <= gap * whole

  claim 0 <= high.units - low.units <= gap
}

pub fn written(amount: Money) -> Text { amount.text().with_commas() }

pub fn with_sign(change: Money) -> Text {
  if change > 0 { "+{written(change)}" } else { written(change) }
}

pub fn percent_text(percent: Percent) -> Text { "{percent.text().without_trailing_zeros()}%" }

expect written(-1234.5) == "-1,234.50"
expect fraction(0.25, 1, 2) == 0.13
expect fraction(10, 1, 3) == 3.33
expect fraction(max_amount, hundred_percent, hundred_percent) == max_amount
