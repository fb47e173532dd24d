// What changes hands at a counter whose smallest coin is 0.05.
part proofs/cash

import ./bill { Bill }
import ./books {
  Books, Taxed, cents_credited, everything_comes_back, has_sound_totals, is_all_returned,
  totals_are_sound,
}
import ./invoice { CreditNote }
import ./money { Money }
import ./tax { Rounding }

const cents_in_coin = 5

// A document's total, and the amount that's paid or refunded for it.
pub data Cash { total: Money, rounding: Money, amount: Money }

pub data Settlement { payment: Cash, refunds: List<Cash> }

// Says that the cash is a document's total plus a rounding of less than a coin, in whole coins.
spec fn is_cash_for(cash: Cash, taxed: Taxed) -> Bool {
  cash.total == taxed.document.totals.total
    and cash.amount.units == cash.total.units + cash.rounding.units
    and -5 < cash.rounding.units < 5
    and cash.amount.units % 5 == 0
    and cash.amount >= 0
}

spec fn is_nearest_coin(amount: Int, total: Int) -> Bool {
  amount % 5 == 0 and -2 <= amount - total <= 2
}

spec fn cents_refunded(refunds: [Cash]) -> Int { refunds.sum(refund => refund.amount.units) }

// A refund is what the credit notes so far come to, rounded, less what was refunded before. If each
// were rounded on its own, three of 10.83 would get 32.55 back, of the 32.50 that was paid.
pub fn settle(books: Books) -> Settlement {
  proved require has_sound_totals(books)

  spec notes = books.credit_notes
  claim never panics
  claim is_cash_for(result.payment, books.invoice)
  claim result.refunds.size == notes.size
    and every at, refund in result.refunds { is_cash_for(refund, notes[at]) }

  // The invoice goes to the nearest coin, and so do its credit notes so far, taken together.
  claim is_nearest_coin(result.payment.amount.units, books.invoice.document.totals.total.units)
  claim every count in 0..=notes.size {
    is_nearest_coin(cents_refunded(result.refunds[..count]), cents_credited(notes[..count]))
  }

  var refunds = List<Cash>(), credited: Money = 0
  for at, note in books.credit_notes {
    invariant credited.units == cents_credited(notes[..at]) and credited >= 0
    invariant refunds.size == at
      and every index, refund in refunds { is_cash_for(refund, notes[index]) }
    invariant is_nearest_coin(cents_refunded(refunds), credited.units)

    total = note.document.totals.total
    refunds.push(cash_for(total, in_coins(credited + total) - in_coins(credited)))
    credited += total
  }

  charged = books.invoice.document.totals.total
  Settlement { payment: cash_for(charged, in_coins(charged)), refunds }
}

// The till never gives back more than it took, and gives back just that once everything's returned.
pub proof fn the_cash_comes_back(bill: Bill, notes: [CreditNote], rounding: Rounding) {
  claim if Books(bill, notes, rounding) returns books {
    settled = settle(books)
    cents_refunded(settled.refunds) <= settled.payment.amount.units
      and if is_all_returned(bill, notes) {
        cents_refunded(settled.refunds) == settled.payment.amount.units
      }
  }

  totals_are_sound(bill, notes, rounding)
  everything_comes_back(bill, notes, rounding)
  if Books(bill, notes, rounding) returns books {
    refunds = settle(books).refunds
    prove refunds[..notes.size] == refunds
    prove is_nearest_coin(cents_refunded(refunds), cents_credited(books.credit_notes))
  }
}

// A refund that has been paid stays as it was, however many notes are added after it.
pub proof fn later_notes_change_no_refund(
  bill: Bill,
  notes: [CreditNote],
  rounding: Rounding,
  count: Int,
) {
  require 0 <= count <= notes.size

  claim if Books(bill, notes, rounding) returns all {
    settle(Books(bill, notes[..count], rounding)).refunds == settle(all).refunds[..count]
  }

  books.later_notes_change_nothing(bill, notes, rounding, count)
  totals_are_sound(bill, notes, rounding)
  if Books(bill, notes, rounding) returns all {
    fewer = Books(bill, notes[..count], rounding)
    prove every at in 0..count { settle(fewer).refunds[at] == settle(all).refunds[at] } by {
      refunds_agree(fewer, all, at)
    }
  }
}

fn cash_for(total: Money, amount: Money) -> Cash {
  Cash { total, rounding: amount - total, amount }
}

// Rounds to the nearest 0.05. Whole cents are never halfway between two of those.
fn in_coins(total: Money) -> Money {
  claim is_nearest_coin(result.units, total.units)

  total.div(cents_in_coin, :half_up) * cents_in_coin
}
