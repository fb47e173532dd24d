import ./books { Books }
import ./comparison
import ./invoice { Quantity }
import ./samples { invoice_of, line, notes_of, offer, squeezed }
import ./legacy
import ./tax { Rounding }

// The account of the invoice's last document, squeezed.
fn explained(invoice: Invoice, rounding: Rounding = :line) -> Text {
  bill = Bill(invoice, legacy.tax_rates(invoice))
  books = Books(bill, invoice.credit_notes, rounding)
  compared = comparison.compare(invoice, bill, books)
  explainer = Explainer { invoice, bill, compared }
  text = explainer.text(
    books.credit_notes.last() else books.invoice,
    compared.credit_notes.last() else compared.invoice,
  )
  squeezed(text)
}

test "a spare cent" {
  expect explained(invoice_of([line(10), line(10), line(10)], [offer(:amount(10))])).contains(
    "Discount 1, Offer +0.01 -0.01 -0.01 its share of 10.00 is 3.3333...: 3.34 with a spare cent, not 3.33"
  )
}

test "a percentage that a float rounded down" {
  expect explained(invoice_of([line(1.25, category: "exempt")], [offer(:percent(10))]))
    .contains("Discount 1, Offer +0.01 -0.01 -0.01 10% of 1.25 is 0.125: 0.13 off, not 0.12")
}

test "an excluded line isn't said to have had a share" {
  lines = [line(0.33), line(0.33), line(0.34), line(1)]
  expect explained(invoice_of(lines, [offer(:amount(0.01), [4]), offer(:amount(0.99))])).contains(
    "Line 4, old 0.49 0.51 0.10 0.61\nDiscount 2, Offer +0.01 -0.01 -0.01 "
      + "its share of 0.99 is 0.4974...: 0.50 with a spare cent, not 0.49\nLine 4, corrected"
  )
}

test "a discount is listed in the totals only if it moves them, though it moves a line" {
  // The old shares of 10.00 leave 20.01, and the second discount then takes all of that.
  offers = [offer(:amount(10)), offer(:percent(100))]
  expect explained(invoice_of([line(10), line(10), line(10)], offers)).lines()[1..8] == [
    "Line 1, old 10.00 0.00 0.00 0.00",
    "Discount 1, Offer +0.01 -0.01 -0.01 its share of 10.00 is 3.3333...: 3.34 with a spare cent, not 3.33",
    "Discount 2, Offer -0.01 +0.01 +0.01 its share of 20.00 is 6.66: 6.66 with no spare cent, not 6.67",
    "Line 1, corrected 10.00 0.00 0.00 0.00",
    "Totals, old 30.01 -0.01 0.00 -0.01",
    "Discount 2, Offer -0.01 +0.01 +0.01 100% of 20.00 is 20.00: 20.00 off, not 20.01",
    "Totals, corrected 30.00 0.00 0.00 0.00",
  ]
}

test "totals aren't said to follow from lines whose tax didn't move" {
  // Line 1's tax stays at 1.34, while the unrounded tax on all three goes from 4.026 to 4.024.
  expect explained(invoice_of([line(10), line(10), line(10)], [offer(:amount(9.88))])).contains(
    "Discount 1, Offer -0.01 -0.01 it shifts the old totals, which are rounded on their own"
  )
}

test "percentages that cancel out in the totals each quote their own old amount" {
  prices: List<Amount> = [0.25, 1.75, 2.75]
  lines = prices.map(price => line(price, category: "exempt"))
  expect explained(invoice_of(lines, [offer(:percent(10)), offer(:percent(50))])).contains(
    "Totals, old 2.62 2.13 0.00 2.13\n"
      + "Discount 1, Offer +0.01 -0.01 -0.01 10% of 4.75 is 0.475: 0.48 off, not 0.47\n"
      + "Discount 2, Offer -0.01 +0.01 +0.01 50% of 4.27 is 2.135: 2.14 off, not 2.15\n"
  )
}

test "discounts that cancel out on a line each quote their own old share" {
  lines = [line(1.25, category: "exempt"), line(3, category: "exempt")]
  offers = [offer(:percent(10)), offer(:amount(1)), offer(:percent(50))]
  expect explained(invoice_of(lines, offers)).contains(
    "Discount 1, Offer +0.01 -0.01 -0.01 its share of 0.43 is 0.1264...: 0.13 with a spare cent, not 0.12\n"
      + "Discount 2, Offer -0.01 +0.01 +0.01 its share of 1.00 is 0.2931...: 0.29 with no spare cent, not 0.30\n"
  )
}

test "an old share of a discount that has nothing left to come off" {
  // The old shares of the first three leave a penny on each line.
  offers = [offer(:amount(10)), offer(:amount(10)), offer(:amount(10)), offer(:percent(100))]
  text = explained(invoice_of([line(10), line(10), line(10)], offers))
  expect text.count("its share of 0.00 is 0.00: 0.00 with no spare cent, not 0.01") == 3
  expect text.contains("100% of 0.00 is 0.00: 0.00 off, not 0.03")
}

test "a fixed discount that the older routine had nothing left for" {
  lines = [line(0.01), line(0.01), line(0.01)]
  text = explained(invoice_of(lines, [offer(:amount(0.02)), offer(:amount(0.01))]))
  expect text.contains("its share of 0.01 is 0.01: 0.01 with no spare cent, not 0.00")
  expect text.contains("Discount 2, Offer +0.01 -0.01 -0.01 follows from the lines")
}

test "a penny that floats lose in a long credit note's totals is put down to those totals" {
  invoice = invoice_of(List.filled(1000, line(999_999_999.99)), [offer(:percent(50))])
  credit_notes = notes_of([List.filled_by(1000, index => (index + 1, Quantity(1)))])
  expect explained(Invoice { ..invoice, credit_notes })
      .lines()
      .last_where(each => each.starts_with("Discount"))
    == "Discount 1, Offer +5.01 -5.00 -1.00 -6.00 it shifts the old totals, which are rounded on their own"
}

test "totals that were rounded on their own" {
  expect explained(invoice_of([line(0.12), line(0.12), line(0.12)])) == """
    Where the pennies went Discount Net Tax Total Why
    Totals, old 0.00 0.36 0.07 0.43
    Adding up -0.01 -0.01 the totals are the sum of the rounded lines
    Totals, corrected 0.00 0.36 0.06 0.42

    The old lines' taxes came to 0.06, not 0.07.
    The old lines' totals came to 0.42, not 0.43.
    """
}

test "tax that an earlier credit note rounded up" {
  invoice = invoice_of([line(0.99, 3, includes_tax: true)])
  expect explained(Invoice { ..invoice, credit_notes: notes_of([[(1, 2)], [(1, 1)]]) })
    .contains("20% included in 2.97 is 0.495: 0.50, less 0.33 credited before")
}

test "a total that moves though its tax doesn't" {
  expect explained(Invoice { ..invoice_of([line(0.5), line(5.5)]), country: "DE" }) == """
    Where the pennies went Discount Net Tax Total Why
    Line 1, old 0.00 0.50 0.10 0.59
    Tax +0.01 19% of 0.50 is 0.095: 0.10, and the older routine rounds net, tax and total separately
    Line 1, corrected 0.00 0.50 0.10 0.60
    Line 2, old 0.00 5.50 1.04 6.54
    Tax +0.01 +0.01 19% of 5.50 is 1.045: 1.05
    Line 2, corrected 0.00 5.50 1.05 6.55
    Totals, old 0.00 6.00 1.14 7.14
    Adding up -0.01 the totals are the sum of the rounded lines
    Tax +0.01 +0.02 follows from the lines
    Totals, corrected 0.00 6.00 1.15 7.15

    The old lines' totals came to 7.13, not 7.14.
    """
}

test "credits whose tax moves alone, and whose net amount does" {
  vases = invoice_of([line(10.77, 2, includes_tax: true)])
  expect explained(Invoice { ..vases, credit_notes: notes_of([[(1, 1)]]) }) == """
    Where the pennies went Discount Net Tax Total Why
    Line 1, old 0.00 8.97 1.79 10.77
    Tax +0.01 20% included in 10.77 is 1.795: 1.80, and the older routine rounds net, tax and total separately
    Line 1, corrected 0.00 8.97 1.80 10.77
    Totals, old 0.00 8.97 1.79 10.77
    Tax +0.01 follows from the lines
    Totals, corrected 0.00 8.97 1.80 10.77
    """
  expect explained(Invoice { ..vases, credit_notes: notes_of([[(1, 1)], [(1, 1)]]) }) == """
    Where the pennies went Discount Net Tax Total Why
    Line 1, old 0.00 8.97 1.79 10.77
    Tax +0.01 20% included in 21.54 is 3.59, less 1.80 credited before, and the older routine rounds net, tax and total separately
    Line 1, corrected 0.00 8.98 1.79 10.77
    Totals, old 0.00 8.97 1.79 10.77
    Tax +0.01 follows from the lines
    Totals, corrected 0.00 8.98 1.79 10.77
    """
}

test "by rate, a last step leads on from the by-line figures" {
  expect explained(invoice_of([line(0.12), line(0.12), line(0.12)]), :rate).lines()[1..8] == [
    "Line 1, old 0.00 0.12 0.02 0.14",
    "Tax by rate +0.01 +0.01 20% of 0.36 is 0.072: 0.07; its own tax is 0.024: 0.03 with a spare cent, not 0.02",
    "Line 1, corrected 0.00 0.12 0.03 0.15",
    "Totals, old 0.00 0.36 0.07 0.43",
    "Adding up -0.01 -0.01 the totals are the sum of the rounded lines",
    "Tax by rate +0.01 +0.01 follows from the lines",
    "Totals, corrected 0.00 0.36 0.07 0.43",
  ]
}

test "an earlier note in the group is mentioned, even if it credited nothing" {
  invoice = invoice_of([line(0), line(0.12, 3)])
  credit_notes = notes_of([[(1, 1)], [(2, 1), (2, 1)]])
  expect explained(Invoice { ..invoice, credit_notes }, :rate).contains(
    "20% of 0.24 is 0.048: 0.05, less 0.00 credited before; its own tax is 0.024: 0.03 with"
  )
}

test "an earlier note in another group isn't mentioned, and nor is an item on the same note" {
  invoice = invoice_of([line(1, includes_tax: true), line(0.12, 3)])
  credit_notes = notes_of([[(1, 1)], [(2, 1), (2, 1)]])
  text = explained(Invoice { ..invoice, credit_notes }, :rate)
  expect text.contains("20% of 0.24 is 0.048: 0.05; its own tax is 0.024: 0.02 with no spare cent")

  // The two items only swap a cent, so the step isn't listed in the totals.
  expect text.count("Tax by rate") == 2
}
