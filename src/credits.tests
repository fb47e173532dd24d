import ./samples { invoice_of, line, notes_of, offer }

// Three units at 10.00, less 10.00, with 20% tax: 20.00 and 4.00.
fn three_units() -> Bill {
  Bill(invoice_of([line(10, 3)], [offer(:amount(10))]), [:percent(20)])
}

test "three thirds make the whole" {
  expect issue(three_units(), notes_of([[(1, 1)], [(1, 1)], [(1, 1)]])).map(each => each.totals)
    == [
      Figures { discount: 3.33, net: 6.67, tax: 1.33, total: 8 },
      Figures { discount: 3.34, net: 6.66, tax: 1.34, total: 8 },
      Figures { discount: 3.33, net: 6.67, tax: 1.33, total: 8 },
    ]
}

test "a price that includes tax comes back whole, each time" {
  bill = Bill(invoice_of([line(0.99, 3, includes_tax: true)]), [:percent(20)])
  notes = issue(bill, notes_of([[(1, 1)], [(1, 1)], [(1, 1)]]))
  expect notes.map(each => each.totals.total) == [0.99, 0.99, 0.99]
  expect notes.map(each => each.totals.tax) == [0.17, 0.16, 0.17]
}

test "a note may name a line twice" {
  bill = three_units()
  expect issue(bill, notes_of([[(1, 1), (1, 2)]]))[0].totals == bill.document.totals
}

test "a note's rows are its own items, in its own order" {
  bill = Bill(invoice_of([line(1, 5), line(10, 5)]), [:exempt, :exempt])
  notes = issue(bill, notes_of([[(2, 1)], [(2, 3), (1, 4), (2, 1)]]))
  expect notes[1].rows.map(row => (row.line, row.quantity, row.earlier))
    == [(2, 3, 1), (1, 4, 0), (2, 1, 4)]
  expect notes[1].rows.map(row => row.figures.total) == [30, 4, 10]
}

test "a later note doesn't change an earlier one" {
  bill = three_units()
  expect issue(bill, notes_of([[(1, 1)], [(1, 2)]]))[0] == issue(bill, notes_of([[(1, 1)]]))[0]
}

test "only what was sold can be credited" {
  bill = three_units()
  expect issue(bill, notes_of([[(1, 2)], [(1, 2)]])) fails Problem.too_many("CN-2", 1, 1)
  expect issue(bill, notes_of([[(1, 1), (1, Int.max_value())]])) fails Problem.too_many(
    "CN-1",
    1,
    2,
  )
  expect issue(bill, notes_of([[(each(0, 2, Int.min_value()), 1)]])) fails Problem.missing_line(
    "CN-1",
    _,
  )
}

test "a note can't be listed twice" {
  once = notes_of([[(1, 1)]])
  expect issue(three_units(), once + once) fails Problem.repeated("CN-1")
}
