// What changes hands at a counter whose smallest coin is 0.05.
import ./books { Books }
import ./money { Money }

const cents_in_coin = 5

// A document's total, and the amount that's paid or refunded for it.
pub data Cash { total: Money, rounding: Money, amount: Money }

pub data Settlement { payment: Cash, refunds: List<Cash> }

// A refund is what the credit notes so far come to, rounded, less what was refunded before. If each
// were rounded on its own, three of 10.83 would get 32.55 back, of the 32.50 that was paid.
pub fn settle(books: Books) -> Settlement {
  var refunds = List<Cash>(), credited: Money = 0
  for note in books.credit_notes {
    total = note.document.totals.total
    refunds.push(cash_for(total, in_coins(credited + total) - in_coins(credited)))
    credited += total
  }

  charged = books.invoice.document.totals.total
  Settlement { payment: cash_for(charged, in_coins(charged)), refunds }
}

fn cash_for(total: Money, amount: Money) -> Cash {
  Cash { total, rounding: amount - total, amount }
}

// Rounds to the nearest 0.05. Whole cents are never halfway between two of those.
fn in_coins(total: Money) -> Money { total.div(cents_in_coin, :half_up) * cents_in_coin }
