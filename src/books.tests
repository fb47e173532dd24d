import ./money { max_amount }
import ./samples { invoice_of, line, notes_of, offer }
import ./tax { Rate }

fn taxes(taxed: Taxed) -> List<Money> { taxed.document.rows.map(row => row.figures.tax) }

// Four lines of 0.50 at 19%, whose own tax is 0.095 each.
fn screws() -> Bill {
  Bill(invoice_of(List.filled(4, line(0.5))), List.filled(4, Rate.percent(19)))
}

test "by line, the documents are just as they were priced" {
  notes = notes_of([[(4, 1)], [(3, 1), (1, 1)]])
  books = Books(screws(), notes, :line)
  expect books.invoice.document == screws().document
  expect books.credit_notes.map(each => each.document) == credits.issue(screws(), notes)
}

test "prices that include tax are a group of their own, and stay what the customer pays" {
  lines = [line(0.12), line(0.14, includes_tax: true), line(0.12), line(0.14, includes_tax: true)]
  bill = Bill(invoice_of(lines), List.filled(4, Rate.percent(20)))
  expect Books(bill, [], :rate).invoice.document.rows.map(row => row.figures) == [
    Figures { net: 0.12, tax: 0.03, total: 0.15 },
    Figures { net: 0.11, tax: 0.03, total: 0.14 },
    Figures { net: 0.12, tax: 0.02, total: 0.14 },
    Figures { net: 0.12, tax: 0.02, total: 0.14 },
  ]
}

test "tax is on the prices after discounts, which don't change" {
  bill = Bill(invoice_of([line(1), line(1)], [offer(:percent(50))]), [:percent(19), :percent(19)])
  expect Books(bill, [], :rate).invoice.document.rows.map(row => row.figures) == [
    Figures { discount: 0.5, net: 0.5, tax: 0.1, total: 0.6 },
    Figures { discount: 0.5, net: 0.5, tax: 0.09, total: 0.59 },
  ]
}

test "a line's tax may come back over or under its row, while the group's comes back exactly" {
  books = Books(screws(), notes_of([[(4, 1)], [(3, 1), (1, 1)], [(2, 1)]]), :rate)
  expect taxes(books.invoice) == [0.1, 0.1, 0.09, 0.09]
  expect books.credit_notes.map(taxes) == [[0.1], [0.1, 0.09], [0.09]]
}

test "a note goes by what's been credited in its own group, past notes for other groups" {
  bill = Bill(invoice_of([line(0.5, 2), line(0.5, 2)]), [:percent(19), :percent(7)])
  books = Books(bill, notes_of([[(1, 1)], [(2, 1)], [(1, 1), (2, 1)]]), :rate)
  expect books.credit_notes.map(taxes) == [[0.1], [0.04], [0.09, 0.03]]
}

test "a line that's listed twice is two items" {
  bill = Bill(invoice_of([line(0.55, 4)]), [:percent(8.1)])
  expect taxes(Books(bill, notes_of([[(1, 1), (1, 1), (1, 1)]]), :rate).credit_notes[0])
    == [0.05, 0.04, 0.04]
}

test "prices may come to the limit by rate too" {
  bill = Bill(invoice_of([line(max_amount)]), [:percent(100)])
  books = Books(bill, notes_of([[(1, 1)]]), :rate)
  expect books.invoice.document.totals.total == max_amount * 2
  expect books.credit_notes[0].document == books.invoice.document
}
