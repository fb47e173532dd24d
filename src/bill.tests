import messages
import ./samples { invoice_of, line, offer }

test "stacked discounts over taxed, tax-inclusive and exempt lines" {
  lines = [line(10, 3), line(10.5, includes_tax: true), line(20)]
  offers = [offer(:percent(10), [3]), offer(:amount(5))]
  bill = Bill(invoice_of(lines, offers), [:percent(20), :percent(5), :exempt])
  expect bill.document.rows.map(row => row.figures) == [
    Figures { discount: 5.39, net: 24.61, tax: 4.92, total: 29.53 },
    Figures { discount: 1.89, net: 8.2, tax: 0.41, total: 8.61 },
    Figures { discount: 1.77, net: 18.23, tax: 0, total: 18.23 },
  ]
  expect bill.document.totals == Figures { discount: 9.05, net: 51.04, tax: 5.33, total: 56.37 }
}

test "a discount can't exclude a line that isn't there" {
  number = each(-1, 0, 2)
  expect Bill(invoice_of([line(1)], [offer(:percent(10), [number])]), [
    :exempt,
  ]) fails Problem.excludes_missing_line("Offer", _)
}

test "prices may come to the limit, and no more" {
  expect Bill(invoice_of([line(max_amount)]), [:percent(100)]).document.totals.total
    == max_amount * 2
  expect Bill(invoice_of([line(max_amount), line(0.01)]), [:exempt, :exempt]) fails Problem.too_much
  expect Bill(invoice_of([line(2, Int.max_value())]), [:exempt]) fails Problem.too_much
}

test "a later discount may use up just what a spare cent left of its lines" {
  // The first takes 3.34 off line 1, and 3.33 off each of the others.
  lines = [line(10), line(10), line(10)]
  rates = List.filled(3, Rate.exempt)
  first = offer(:amount(10))
  expect Bill(invoice_of(lines, [first, offer(:amount(6.67), [1, 3])]), rates).charges[1].amount
    == 0
  expect Bill(
    invoice_of(lines, [first, offer(:amount(6.67), [2, 3])]),
    rates,
  ) fails discounts.TooLarge { base: 6.66, .. }
}

fn is_priced_in(currency: Str) -> Bool {
  _ = Bill(Invoice { ..invoice_of([line(1)]), currency }, [:exempt]) catch _ { return false }
  true
}

// std knows each currency's smallest unit from ISO 4217, so this doesn't share the program's list.
test "a code of three letters, in any case, is priced just if its smallest unit is a cent" {
  letters = "ABCDEFGHIJKLMNOPQRSTUVWXYZabcdefghijklmnopqrstuvwxyz".char_list()
  var wrong = List<Text>()
  for first in letters {
    for second in letters {
      for third in letters {
        code = "{first}{second}{third}"
        has_cents = messages.Money.minor(1, code.upper_ascii()).amount == "0.01"
        if is_priced_in(code) != has_cents { wrong.push(code) }
      }
    }
  }

  expect wrong == []
}

test "whatever white space is around a code, it's priced just if its smallest unit is a cent" {
  code = each("JPY", "kwd", "Clf", "GBP", "sek")
  spaces = ["", " ", "\t", "\r", "\n", "\r\n \t "]
  has_cents = messages.Money.minor(1, code.upper_ascii()).amount == "0.01"
  expect is_priced_in("{each(spaces)}{code}{each(spaces)}") == has_cents
}

test "any other currency is only a label" {
  expect is_priced_in(
    each("€", "Yen", "JP", "JPYX", "JPY KWD", "J PY", "JPY\u{b}", "JPY\u{c}", "JPY\u{a0}")
  )
}
