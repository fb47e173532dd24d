import ./books { Books }
import ./samples { invoice_of, line, notes_of, squeezed }

// Lines 1, 3 and 6 share a rate, though line 3's price includes its tax.
fn mixed_rates() -> (Invoice, Bill) {
  invoice =
    invoice_of([line(10, 2), line(4), line(6, includes_tax: true), line(7), line(8), line(1)])
  (
    invoice,
    Bill(invoice, [:percent(20), :percent(5), :percent(20), :exempt, :percent(0), :percent(20)]),
  )
}

test "an invoice's summary adds up the lines at each rate, and keeps exempt apart from 0%" {
  (invoice, bill) = mixed_rates()
  expect invoice_text(invoice, bill, Books(bill, [], :line).invoice).lines().last_items(5) == [
    "Rate      Net   Tax",
    "20%     26.00  5.20",
    "5%       4.00  0.20",
    "exempt   7.00  0.00",
    "0%       8.00  0.00",
  ]
}

test "a credit note's summary has just what it credits, at the rates of those lines" {
  (invoice, bill) = mixed_rates()
  notes = notes_of([[(2, 1), (1, 1), (3, 1), (1, 1)]])
  text = credit_note_text(invoice, bill, notes[0], Books(bill, notes, :line).credit_notes[0])
  expect text.lines().last_items(3)
    == ["Rate    Net   Tax", "5%     4.00  0.20", "20%   25.00  5.00"]
}

table RateCell    | rate: tax.Rate | includes_tax: Bool | text: Str {
  added           | :percent(20)   | false              | "20%"
  included        | :percent(20)   | true               | "incl. 20%"
  zero_added      | :percent(0)    | false              | "0%"
  zero_included   | :percent(0)    | true               | "incl. 0%"
  exempt          | :exempt        | false              | "exempt"
  exempt_included | :exempt        | true               | "exempt"
}

test "on either kind of document, only a line that has a tax rate is said to include it" {
  cell = each(RateCell.all)
  invoice = invoice_of([line(6, includes_tax: cell.includes_tax)])
  bill = Bill(invoice, [cell.rate])
  notes = notes_of([[(1, 1)]])
  books = Books(bill, notes, each(Rounding.all))
  text = invoice_text(invoice, bill, books.invoice)
    + credit_note_text(invoice, bill, notes[0], books.credit_notes[0])
  expect squeezed(text).count("Item 1 6.00 {cell.text} 0.00") == 2
}
