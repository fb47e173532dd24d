// Works out the tax on several amounts together, and spreads it over them in whole cents.
import ./money { Amount, Money }
import ./tax { Rate }

// The lines of one rate whose prices include tax, or those of one rate whose prices don't.
pub data Group { rate: Rate, includes_tax: Bool }

pub fn Group.tax_on(self, amount: Amount) -> Amount { tax.tax_on(amount, @rate, @includes_tax) }

// Spreads the tax that's due on these amounts, after `earlier` was taxed already. Each gets its own
// tax rounded down, and the spare cents go to those that lost the most, earlier ones first.
pub fn Group.spread(self, amounts: [Amount], earlier: Amount) -> List<Amount> {
  :percent(percent) = @rate else return List.filled(amounts.size, Amount(0))
  due = @tax_on(earlier + Money.units(amounts.sum(amount => amount.units))) - @tax_on(earlier)
  whole = tax.divisor(percent, @includes_tax)

  var taxes = List<Amount>(), losses = List<Int>()
  for amount in amounts {
    exact = i128(amount.units) * percent.units
    taxes.push(Money.units(Int(exact / whole)))
    losses.push(Int(exact % whole))
  }

  var order = List.filled_by(amounts.size, index => index)
  order.sort_by_int(index => -losses[index])
  spare = due.units - taxes.sum(each => each.units)
  for index in order[..spare] { taxes[index] += 0.01 }
  taxes
}
