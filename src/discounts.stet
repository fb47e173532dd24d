// Spreads discounts over an invoice's lines in whole cents.
part proofs/discounts

import ./money { Amount, Money, Percent, fraction, hundred_percent, is_rounded }

pub type Off = percent(Percent) | amount(Amount)

// `excludes` has line numbers, which start at 1.
pub data Discount { name: Text, off: Off, excludes: Set<Int> = Set() }

// How one discount fell on the lines. Both lists have an item for every line.
pub data Spread {
  base: Amount,  // what was left of the lines that the discount covers
  amount: Amount,
  shares: List<Amount>,
  left: List<Amount>,
}

pub data TooLarge { name: Text, amount: Amount, base: Amount }

// What a line counts for in a discount.
pub spec fn weight(discount: Discount, before: [Amount], index: Int) -> Int {
  if discount.excludes.has(index + 1) { 0 } else { before.get(index)?.units else 0 }
}

pub spec fn covered(discount: Discount, before: [Amount]) -> Int {
  range_list(0, before.size).sum(index => weight(discount, before, index))
}

spec fn is_too_large(discount: Discount, before: [Amount]) -> Bool {
  discount.off is :amount(amount) and amount.units > covered(discount, before)
}

// All that has to be true of a discount's spread over lines that stood at `before`.
pub spec fn is_fair(spread: Spread, discount: Discount, before: [Amount]) -> Bool {
  spread.base.units == covered(discount, before)
    and match discount.off {
      :amount(amount) => spread.amount == amount
      :percent(percent) => is_rounded(spread.amount, spread.base.units * percent.units, 1_000_000)
    }
    and spread.shares.sum(share => share.units) == spread.amount.units
    and spread.shares.size == before.size
    and spread.left.size == before.size
    and every index, share in spread.shares {
      spread.left[index] == before[index] - share
        and (if discount.excludes.has(index + 1) { share == 0 })
        and (if spread.base > 0 {
          -spread.base.units
            < share.units * spread.base.units
              - spread.amount.units * weight(discount, before, index)
            < spread.base.units
        })
    }
}

// Shares a discount among the lines that it covers, in proportion to what's left of each. Shares
// are rounded down, and the spare cents go to the lines that lost the most, earlier ones first.
pub fn spread(discount: Discount, before: [Amount]) -> Spread {
  require before.sum(amount => amount.units) <= money.max_amount.units

  claim never panics
  claim fails == is_too_large(discount, before)
  claim if succeeds { is_fair(result, discount, before) }
  claim if succeeds {
    result.left.sum(left => left.units) == before.sum(left => left.units) - result.amount.units
  }

  weights = List.filled_by(before.size, index => {
    if discount.excludes.has(index + 1) { 0 } else { before[index].units }
  })

  prove weights.sum() <= before.sum(amount => amount.units)
  base: Amount = Money.units(weights.sum())
  amount = match discount.off {
    :amount(amount) => amount
    :percent(percent) => fraction(base, percent.units, hundred_percent)
  }

  if amount > base { fail TooLarge { name: discount.name, amount, base } }

  shares = apportion(amount, weights)
  left = List.filled_by(before.size, index => Amount(before[index] - shares[index]))
  Spread { base, amount, shares, left }
}

fn apportion(amount: Amount, weights: [Int]) -> List<Amount> {
  proved require weights.all(each => each >= 0) and amount.units <= weights.sum()

  claim never panics
  claim result.size == weights.size
    and every index, share in result { share.units <= weights[index] }

  if amount == 0 { return List.filled(weights.size, amount) }
  shares = Money(amount).split_by_weights(weights) else panic("the lines cover the discount")
  shares.map(share => Amount(share))
}

// What's left of each line after these spreads.
pub fn left_after(spreads: [Spread], listed: [Amount]) -> [Amount] {
  if spreads.last() is some(last) { last.left } else { listed }
}

pub spec fn is_stack(spreads: [Spread], discounts: [Discount], listed: [Amount]) -> Bool {
  spreads.size == discounts.size and every at, each in spreads {
    is_fair(each, discounts[at], if at == 0 { listed } else { spreads[at - 1].left })
  }
}

// All that one line has had from these spreads.
pub spec fn given(spreads: [Spread], index: Int) -> Int {
  spreads.sum(each => each.shares.get(index)?.units else 0)
}

// Says that these are just what `spread` makes of the first few discounts, spare cents and all.
spec fn are_first_spreads(spreads: [Spread], discounts: [Discount], listed: [Amount]) -> Bool {
  spreads.size <= discounts.size and every at, each in spreads {
    before = if at == 0 { listed } else { spreads[at - 1].left }
    before.sum(amount => amount.units) <= money.max_amount.units
      and spread(discounts[at], before) returns made
      and made == each
  }
}

// Says that no fixed discount is more than its lines have left when its turn comes.
pub spec fn all_fit(discounts: [Discount], listed: [Amount]) -> Bool {
  every earlier: List<Spread> {
    if earlier.size < discounts.size and are_first_spreads(earlier, discounts, listed) {
      not is_too_large(discounts[earlier.size], left_after(earlier, listed))
    }
  }
}

// Applies the discounts in order, each to what the earlier ones left.
pub fn stack(discounts: [Discount], listed: [Amount]) -> List<Spread> {
  require listed.sum(amount => amount.units) <= money.max_amount.units

  claim never panics
  claim succeeds == all_fit(discounts, listed)
  claim if succeeds { is_stack(result, discounts, listed) }
  claim if succeeds {
    left_after(result, listed).sum(left => left.units)
      == listed.sum(amount => amount.units) - result.sum(each => each.amount.units)
  }

  claim if succeeds {
    every index, amount in listed {
      left_after(result, listed)[index].units == amount.units - given(result, index)
        and if discounts.all(each => each.excludes.has(index + 1)) { given(result, index) == 0 }
    }
  }

  var spreads = List<Spread>()
  for at, discount in discounts {
    invariant spreads.size == at and are_first_spreads(spreads, discounts, listed)
    invariant every index, amount in listed {
      left_after(spreads, listed)[index].units == amount.units - given(spreads, index)
        and if discounts.all(each => each.excludes.has(index + 1)) { given(spreads, index) == 0 }
    }

    spreads.push(spread(discount, left_after(spreads, listed)))
  }

  prove every earlier: List<Spread> {
    if 0 < earlier.size < discounts.size and are_first_spreads(earlier, discounts, listed) {
      earlier[earlier.size - 1] == spreads[earlier.size - 1]
    }
  } by {
    spreads_agree(earlier, spreads, discounts, listed, earlier.size - 1)
  }

  spreads
}
