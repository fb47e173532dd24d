// The lemmas behind the theorems in books/returns.stet.
part of books

// Rounding keeps a group's discounts and prices, and net plus tax is still the total.
proof fn rounding_keeps_prices(group: Group, taxed: Taxed, rounding: Rounding, charges: [Charge]) {
  require is_rounded_by(rounding, taxed, charges)

  spec rows = taxed.document.rows
  claim every column: Column {
    if rounding is :line or column is :discount or column == price_column(group) {
      sum_in(group, rows, charges, column) == sum_in(group, taxed.by_line.rows, charges, column)
    }
  }

  claim sum_in(group, rows, charges, :net) + sum_in(group, rows, charges, :tax)
    == sum_in(group, rows, charges, :total)
}

proof fn notes_keep_prices(
  group: Group,
  notes: [Taxed],
  issued: [Document],
  rounding: Rounding,
  charges: [Charge],
) {
  require notes.size == issued.size and every at, each in notes {
    each.by_line == issued[at]
      and is_rounded_by(rounding, each, charges)
      and is_sound(issued[at], charges)
  }

  claim every column: Column {
    if rounding is :line or column is :discount or column == price_column(group) {
      printed_in(group, notes, charges, column) == priced_in(group, issued, charges, column)
    }
  }

  claim printed_in(group, notes, charges, :net) + printed_in(group, notes, charges, :tax)
    == printed_in(group, notes, charges, :total)
  claim priced_in(group, issued, charges, price_column(group)) >= 0

  if notes.last() is some(last) {
    notes_keep_prices(group, notes[..notes.size - 1], issued[..notes.size - 1], rounding, charges)
    rounding_keeps_prices(group, last, rounding, charges)
  }
}

// By rate, a group's other figures go by its prices, and a cent more never lowers any of them.
proof fn group_follows_prices(
  group: Group,
  books: Books,
  issued: [Document],
  rounding: Rounding,
  charges: [Charge],
  is_returned: Bool,
) {
  require is_rounded_by(rounding, books.invoice, charges)
  require books.credit_notes.size == issued.size and every at, each in books.credit_notes {
    each.by_line == issued[at]
      and is_rounded_by(rounding, each, charges)
      and is_sound(issued[at], charges)
  }

  require if rounding is :rate {
    is_rounded_once(group, books.credit_notes, charges)
      and sum_in(group, books.invoice.document.rows, charges, :tax) == group.rounded_tax(
        sum_in(group, books.invoice.document.rows, charges, price_column(group))
      )
  }

  require every column: Column {
    comes_back(
      priced_in(group, issued, charges, column),
      sum_in(group, books.invoice.by_line.rows, charges, column),
      is_returned,
    )
  }

  claim every column: Column {
    comes_back(
      printed_in(group, books.credit_notes, charges, column),
      sum_in(group, books.invoice.document.rows, charges, column),
      is_returned,
    )
  }

  rounding_keeps_prices(group, books.invoice, rounding, charges)
  notes_keep_prices(group, books.credit_notes, issued, rounding, charges)
  credit = priced_in(group, issued, charges, price_column(group))
  charge = sum_in(group, books.invoice.by_line.rows, charges, price_column(group))
  prove 0 <= group.rounded_tax(charge) - group.rounded_tax(credit) <= charge - credit by {
    rounded_tax_grows_slowly(group, credit, charge)
  }
}

proof fn rounded_tax_grows_slowly(group: Group, small: Int, large: Int) {
  require 0 <= small <= large

  claim 0 <= group.rounded_tax(large) - group.rounded_tax(small) <= large - small
}

spec fn groups_come_back(books: Books, charges: [Charge], is_returned: Bool) -> Bool {
  every group: Group, column: Column {
    comes_back(
      printed_in(group, books.credit_notes, charges, column),
      sum_in(group, books.invoice.document.rows, charges, column),
      is_returned,
    )
  }
}

proof fn groups_make_rates(books: Books, charges: [Charge], is_returned: Bool) {
  require groups_come_back(books, charges, is_returned)

  claim every rate: Rate, column: Column {
    comes_back(
      books.credit_notes.sum(each => sum_at(rate, each.document.rows, charges, column)),
      sum_at(rate, books.invoice.document.rows, charges, column),
      is_returned,
    )
  } by {
    added = Group { rate, includes_tax: false }
    included = Group { rate, includes_tax: true }
    rate_is_two_groups(rate, books.invoice.document.rows, charges, column)

    prove books.credit_notes.sum(each => sum_at(rate, each.document.rows, charges, column))
      == printed_in(added, books.credit_notes, charges, column)
        + printed_in(included, books.credit_notes, charges, column)
  }
}

proof fn rate_is_two_groups(rate: Rate, rows: [Row], charges: [Charge], column: Column) {
  claim sum_at(rate, rows, charges, column)
    == sum_in(Group { rate, includes_tax: false }, rows, charges, column)
      + sum_in(Group { rate, includes_tax: true }, rows, charges, column)
}

// How many cents the rows in any of these groups come to.
spec fn sum_among(among: [Group], rows: [Row], charges: [Charge], column: Column) -> Int {
  rows.sum(row => if 1 <= row.line <= charges.size and among.has(charges[row.line - 1].group()) {
    cents(row.figures, column)
  } else {
    0
  })
}

proof fn one_more_group(
  among: [Group],
  group: Group,
  rows: [Row],
  charges: [Charge],
  column: Column,
) {
  claim sum_among(among + [group], rows, charges, column)
    == sum_among(among, rows, charges, column)
      + if among.has(group) { 0 } else { sum_in(group, rows, charges, column) }
}

proof fn groups_add_up(
  among: [Group],
  books: Books,
  charges: [Charge],
  column: Column,
  is_returned: Bool,
) {
  require groups_come_back(books, charges, is_returned)

  claim comes_back(
    books.credit_notes.sum(each => sum_among(among, each.document.rows, charges, column)),
    sum_among(among, books.invoice.document.rows, charges, column),
    is_returned,
  )

  if among.last() is some(group) {
    rest = among[..among.size - 1]
    groups_add_up(rest, books, charges, column, is_returned)
    one_more_group(rest, group, books.invoice.document.rows, charges, column)
    prove every each in books.credit_notes {
      sum_among(among, each.document.rows, charges, column)
        == sum_among(rest, each.document.rows, charges, column)
          + if rest.has(group) { 0 } else { sum_in(group, each.document.rows, charges, column) }
    }
  }
}

spec fn has_own_lines(document: Document, charges: [Charge]) -> Bool {
  every row in document.rows { 1 <= row.line <= charges.size }
}

proof fn all_groups_are_the_totals(document: Document, charges: [Charge], column: Column) {
  require has_own_lines(document, charges)

  spec all = charges.map(charge => charge.group())
  claim sum_among(all, document.rows, charges, column) == cents(document.totals, column)

  totals_are_column_sums(document)
}

proof fn groups_make_totals(books: Books, charges: [Charge], is_returned: Bool) {
  require groups_come_back(books, charges, is_returned)
  require has_own_lines(books.invoice.document, charges)
  require every each in books.credit_notes { has_own_lines(each.document, charges) }

  claim every column: Column {
    comes_back(
      books.credit_notes.sum(each => cents(each.document.totals, column)),
      cents(books.invoice.document.totals, column),
      is_returned,
    )
  } by {
    all = charges.map(charge => charge.group())
    groups_add_up(all, books, charges, column, is_returned)
    all_groups_are_the_totals(books.invoice.document, charges, column)
  }
}

proof fn invoice_total_fits(bill: Bill, invoice: Taxed, rounding: Rounding) {
  require invoice.by_line == bill.document, is_rounded_by(rounding, invoice, bill.charges)

  claim invoice.document.totals.total.units <= 2 * max_amount.units

  first_lines_fit(invoice.document.rows, bill.charges, bill.charges.size)
}

proof fn chains_agree(short: [Taxed], long: [Taxed], charges: [Charge], at: Int) {
  require is_chain(short, charges), is_chain(long, charges), 0 <= at < short.size <= long.size
  require every index, note in short { note.by_line == long[index].by_line }

  claim identical(short[at], long[at])

  if at > 0 { chains_agree(short, long, charges, at - 1) }
}
