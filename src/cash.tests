import ./bill { Bill }
import ./money { Amount, max_amount }
import ./samples { invoice_of, line, notes_of }
import ./tax { Rate, Rounding }

// An invoice with a line at each price, whose lines come back in order, each on its own note.
fn returned_singly(
  prices: [Amount],
  rate: Rate = :exempt,
  rounding: Rounding = :line,
) -> Settlement {
  bill = Bill(invoice_of(prices.map(price => line(price))), List.filled(prices.size, rate))
  notes = notes_of(List.filled_by(prices.size, index => [(index + 1, 1)]))
  settle(Books(bill, notes, rounding))
}

fn refunded(settled: Settlement) -> List<Money> { settled.refunds.map(refund => refund.amount) }

test "the amount to pay is the total, to the nearest 0.05" {
  totals: List<Amount> = [0, 0.02, 10.8, 10.81, 10.82, 10.83, 10.84, 10.85, 10.87, 999.98]
  expect totals.map(total => returned_singly([total]).payment.amount)
    == [0, 0, 10.8, 10.8, 10.8, 10.85, 10.85, 10.85, 10.85, 1000]
}

test "refunds that would each round up don't come to more than was paid" {
  settled = returned_singly([10.83, 10.83, 10.83])
  expect settled.payment == Cash { total: 32.49, rounding: 0.01, amount: 32.5 }
  expect refunded(settled) == [10.85, 10.8, 10.85]
}

test "refunds that would each round down don't come to less than was paid" {
  settled = returned_singly([10.81, 10.81, 10.81])
  expect settled.payment.amount == 32.45
  expect refunded(settled) == [10.8, 10.8, 10.85]
}

test "a later refund may be rounded by 0.04 either way, but never below nothing" {
  expect returned_singly([0.02, 0.01, 0.04]).refunds == [
    Cash { total: 0.02, rounding: -0.02, amount: 0 },
    Cash { total: 0.01, rounding: 0.04, amount: 0.05 },
    Cash { total: 0.04, rounding: -0.04, amount: 0 },
  ]
}

test "a note that's in whole coins already isn't rounded, whatever came before it" {
  first = Amount(Money.units(each(0..5)))
  expect refunded(returned_singly([first, 0, 1.05]))[1..] == [0, 1.05]
}

test "cash goes by the totals that are printed, however their tax is rounded" {
  by_line = returned_singly([0.12, 0.12, 0.12], :percent(20), :line)
  expect by_line.payment.amount == 0.4 and refunded(by_line) == [0.15, 0.15, 0.1]

  by_rate = returned_singly([0.12, 0.12, 0.12], :percent(20), :rate)
  expect by_rate.payment.amount == 0.45 and refunded(by_rate) == [0.15, 0.15, 0.15]
}

test "a total may be twice the limit on prices" {
  settled = returned_singly([max_amount - 0.01], :percent(100))
  expect settled.payment.amount == max_amount * 2 and settled.refunds == [settled.payment]
}
