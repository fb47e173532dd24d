import ./samples { invoice_of, line, notes_of, offer, runaway }

test "rates come from the older module, exactly" {
  lines = ["standard", "reduced", "exempt"].map(category => line(1, category: category))
  expect tax_rates(Invoice { ..invoice_of(lines), country: "CH" })
    == [:percent(8.1), :percent(2.6), :exempt]
}

test "a new rate applies to invoices from its first day" {
  (day, percent) = each((3, Percent(17.5)), (4, Percent(20)))
  date = time.Date.of(2011, 1, day) else panic("that's a date")
  expect tax_rates(Invoice { ..invoice_of([line(1)]), date }) == [:percent(percent)]
}

test "a category that the older module doesn't know is refused" {
  expect tax_rates(invoice_of([line(1), line(1, category: "toys")])) fails NoRate {
    line: 2,
    reason: "GB has no tax category toys",
  }
}

test "a rate that can't be used exactly is refused" {
  Legacy.tax_rate.answer_next(each(0.1234567, -0.2, 1.5, 1e300, F64.infinity()))
  expect tax_rates(invoice_of([line(1)])) fails NoRate { line: 1, .. }
}

// Three lines of 10.00 share 10.00, and the first of them is then credited.
fn thirds() -> Invoice {
  invoice = invoice_of([line(10), line(10), line(10)], [offer(:amount(10))])
  Invoice { ..invoice, credit_notes: notes_of([[(1, 1)]]) }
}

const old_third = Figures { discount: 3.33, net: 6.67, tax: 1.33, total: 8 }
const first_third = Figures { discount: 3.34, net: 6.66, tax: 1.33, total: 7.99 }

test "the old figures arrive as they are, though they don't add up" {
  old_invoice = OldInvoice.new(thirds())
  expect old_invoice.spread(0) == OldSpread { amount: 10, shares: [3.33, 3.33, 3.33] }
  expect old_invoice.price() == OldBooks {
    invoice: Priced {
      rows: [old_third, old_third, old_third],
      totals: Figures { discount: 10, net: 20, tax: 4, total: 24 },
    },
    credit_notes: [Priced { rows: [old_third], totals: old_third }],
  }
}

test "the older routine can take over at any point" {
  old_invoice = OldInvoice.new(thirds())
  expect old_invoice.price_after([], [10, 10, 10]) == old_invoice.price()
  expect old_invoice.price_after([10], [6.66, 6.67, 6.67]).invoice.rows
    == [first_third, old_third, old_third]
  expect old_invoice.price_credits([[6.66]])
    == [Priced { rows: [first_third], totals: first_third }]
}

test "a later discount keeps what it was given, once an earlier one is corrected" {
  // Spread again over 4.46, the second would come to 1.11.
  old_invoice = OldInvoice.new(invoice_of([line(4.7)], [offer(:percent(5)), offer(:percent(25))]))
  expect old_invoice.spread(1) == OldSpread { amount: 1.12, shares: [1.12] }

  figures = Figures { discount: 1.36, net: 3.34, tax: 0.67, total: 4.01 }
  expect old_invoice.price_after([0.24], [4.46])
    == OldBooks { invoice: Priced { rows: [figures], totals: figures }, credit_notes: [] }
}

test "old figures that run away are a failure and not a crash" {
  expect OldInvoice.new(runaway()).price() fails glue.LibraryError {
    message: "OverflowError: its figures are too large to compare",
  }
}
