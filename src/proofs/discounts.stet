// The lemmas behind the claims in discounts.stet.
part of discounts

// The discounts can only fall one way.
proof fn spreads_agree(
  short: [Spread],
  long: [Spread],
  discounts: [Discount],
  listed: [Amount],
  at: Int,
) {
  require are_first_spreads(short, discounts, listed), are_first_spreads(long, discounts, listed)
  require 0 <= at < short.size <= long.size

  claim short[at] == long[at]

  if at > 0 { spreads_agree(short, long, discounts, listed, at - 1) }
}
