import ./account { Move, Step, Trail }
import ./document { Figures }
import ./samples { invoice_of, line, notes_of, offer }

fn compared(invoice: Invoice) -> Comparison {
  bill = Bill(invoice, legacy.tax_rates(invoice))
  compare(invoice, bill, Books(bill, invoice.credit_notes, :line))
}

fn steps(trail: Trail) -> List<Step> { trail.moves.map(move => move.step) }

test "nothing is listed where the routines agree" {
  account = compared(invoice_of([line(10), line(30)], [offer(:percent(10))])).invoice
  expect account.rows.map(steps) == [[], []] and steps(account.totals) == []
}

test "a penny of tax is traced to the discount that caused it" {
  // The spare cent takes line 1 from 6.68 to 6.67, and so its tax from 1.336 to 1.334.
  account = compared(invoice_of([line(10), line(10), line(10)], [offer(:amount(9.97))])).invoice
  change = Figures { discount: 0.01, net: -0.01, tax: -0.01, total: -0.02 }
  expect account.rows.map(trail => trail.moves) == [[Move { step: :discount(0), change }], [], []]
}

test "among stacked discounts, only the one that lost the penny is named" {
  offers = [offer(:percent(50)), offer(:amount(10)), offer(:amount(1), [1])]
  account = compared(invoice_of([line(20), line(20), line(20)], offers)).invoice
  expect account.rows.map(steps) == [[:discount(1)], [], []]
}

test "a line's penny is traced to the share that differs, and not to a discount that excludes it" {
  // The old shares of the first come to nothing. So the second gives line 4 half of 0.99, where it
  // should get 100 / 199 of it. The old line is then 0.49 off, and the new one 0.50.
  lines = [line(0.33), line(0.33), line(0.34), line(1)]
  account = compared(invoice_of(lines, [offer(:amount(0.01), [4]), offer(:amount(0.99))])).invoice
  expect steps(account.rows[3]) == [:discount(1)]
  expect account.rows[3].start.discount == 0.49 and account.rows[3].end.discount == 0.5
}

test "totals that were rounded on their own are traced to adding up" {
  account = compared(invoice_of([line(0.12), line(0.12), line(0.12)])).invoice
  expect account.rows.map(steps) == [[], [], []]
  expect account.totals.moves
    == [Move { step: :adding_up, change: Figures { tax: -0.01, total: -0.01 } }]
}

test "half a cent that a float rounded down is traced to tax, in the totals too" {
  account = compared(invoice_of([line(2.5, category: "reduced")])).invoice
  moves = [Move { step: :tax, change: Figures { tax: 0.01, total: 0.01 } }]
  expect account.rows[0].moves == moves and account.totals.moves == moves
}

test "the middle of three credits differs by the part returned, and by its tax" {
  invoice = invoice_of([line(10, 3)], [offer(:amount(10))])
  credit_notes = notes_of([[(1, 1)], [(1, 1)], [(1, 1)]])
  expect compared(Invoice { ..invoice, credit_notes }).credit_notes.map(note => note.rows[0].moves)
    == [
      [],
      [
        Move { step: :part_returned, change: Figures { discount: 0.01, net: -0.01, total: -0.01 } },
        Move { step: :tax, change: Figures { tax: 0.01, total: 0.01 } },
      ],
      [],
    ]
}
