// Works out the tax on several amounts together, and spreads it over them in whole cents.
import ./money { Amount, Money, is_near, max_amount }
import ./tax { Rate }

// The lines of one rate whose prices include tax, or those of one rate whose prices don't.
pub data Group { rate: Rate, includes_tax: Bool }

// The exact tax on a price is `part / whole` of it.
pub spec fn Group.part(self) -> Int {
  if @rate is :percent(percent) { percent.units } else { 0 }
}

pub spec fn Group.whole(self) -> Int {
  1_000_000 + if @includes_tax { @part() } else { 0 }
}

// The tax on this many cents, rounded once with a half going up.
pub spec fn Group.rounded_tax(self, price: Int) -> Int {
  (2 * price * @part() + @whole()) / (2 * @whole())
}

// Says that the tax is less than a cent from the exact tax on the price, and no more than the
// price.
pub spec fn Group.is_near_tax(self, tax: Money, price: Money) -> Bool {
  0 <= tax <= price and is_near(tax, price.units * @part(), @whole())
}

pub fn Group.tax_on(self, amount: Amount) -> Amount {
  claim result.units == @rounded_tax(amount.units)

  tax.tax_on(amount, @rate, @includes_tax)
}

// Spreads the tax that's due on these amounts, after `earlier` was taxed already. Each gets its own
// tax rounded down, and the spare cents go to those that lost the most, earlier ones first.
pub fn Group.spread(self, amounts: [Amount], earlier: Amount) -> List<Amount> {
  proved require earlier.units + amounts.sum(amount => amount.units) <= max_amount.units

  claim never panics
  claim result.sum(each => each.units)
    == @rounded_tax(earlier.units + amounts.sum(amount => amount.units))
      - @rounded_tax(earlier.units)
  claim result.size == amounts.size
    and every index, each in result { @is_near_tax(each, amounts[index]) }

  :percent(percent) = @rate else return List.filled(amounts.size, Amount(0))
  due = @tax_on(earlier + Money.units(amounts.sum(amount => amount.units))) - @tax_on(earlier)
  whole = tax.divisor(percent, @includes_tax)

  var taxes = List<Amount>(), losses = List<Int>()
  for at, amount in amounts {
    invariant taxes.size == at and losses.size == at
    invariant every index in 0..at {
      0 <= losses[index] < whole
        and taxes[index].units * whole + losses[index] == amounts[index].units * percent.units
    }

    invariant taxes.sum(each => each.units) * whole + losses.sum()
      == amounts[..at].sum(each => each.units) * percent.units
    invariant 0 <= losses.sum() <= losses.count(loss => loss > 0) * whole
    invariant taxes.sum(each => each.units) <= amounts[..at].sum(each => each.units)

    exact = i128(amount.units) * percent.units
    taxes.push(Money.units(Int(exact / whole)))
    losses.push(Int(exact % whole))
  }

  spare = due.units - taxes.sum(each => each.units)

  // What's due is less than a cent from exact, so there's at most a cent for each amount that lost.
  prove is_near(due, amounts.sum(each => each.units) * percent.units, whole)
  prove -whole < spare * whole - losses.sum() < whole
  prove 0 <= spare <= losses.count(loss => loss > 0)
  spec floors = taxes
  order = biggest(losses, spare)
  prove every index in order { floors[index] < amounts[index] }
  for at, index in order {
    invariant taxes.size == floors.size
    invariant taxes.sum(each => each.units) == floors.sum(each => each.units) + at
    invariant every other in 0..taxes.size {
      taxes[other].units == floors[other].units + if order[..at].has(other) { 1 } else { 0 }
    }

    taxes[index] += 0.01
  }

  taxes
}

// Returns the indexes of the largest few losses. Of two that tie, the earlier comes first.
fn biggest(losses: [Int], count: Int) -> List<Int> {
  proved require losses.all(loss => loss >= 0) and 0 <= count <= losses.count(loss => loss > 0)

  claim never panics
  claim result.size == count and result.all_distinct(index => index)
  claim every index in result { 0 <= index < losses.size and losses[index] > 0 }

  var order = List.filled_by(losses.size, index => index)
  order.sort_by_int(index => -losses[index])

  // Sorting keeps every loss, and puts those of nothing last.
  prove order.count(index => losses[index] > 0) == losses.count(loss => loss > 0)
  prove every at in 0..count { losses[order[at]] > 0 } by {
    prove if losses[order[at]] <= 0 { order[at..].count(index => losses[index] > 0) == 0 }
  }

  order[..count]
}
