// An invoice and its credit notes, with tax rounded as the invoice has it. They're always priced by
// line first. Rounding by rate then keeps each discount and price, and works out the tax again.
part proofs/books

import ./bill { Bill, Charge }
import ./credits { are_valid, credit_on, credited, never_charges, units_returned }
import ./document { Column, Document, Figures, Row, cents, totals_are_column_sums }
import ./groups { Group }
import ./invoice { CreditNote }
import ./money { Amount, Money, max_amount }
import ./summary { sum_at }
import ./tax { Rate, Rounding }

// What each group's prices come to after discounts. A group that has had no row isn't listed.
pub type Tally = Map<Group, Amount>

// An invoice or a credit note. `document` is what's printed.
pub data Taxed {
  rounding: Rounding,
  by_line: Document,
  document: Document,
  earlier: Tally = Map(),  // by rate, what the credit notes before this one came to
  so_far: Tally = Map(),   // the same, with this document's own rows
}

pub data Books { invoice: Taxed, credit_notes: List<Taxed> }

spec fn is_in(group: Group, line: Int, charges: [Charge]) -> Bool {
  1 <= line <= charges.size
    and charges[line - 1].rate == group.rate
    and charges[line - 1].includes_tax == group.includes_tax
}

// The column that has a group's prices after discounts.
spec fn price_column(group: Group) -> Column {
  if group.includes_tax { :total } else { :net }
}

// How many cents a group's rows come to, in one column.
spec fn sum_in(group: Group, rows: [Row], charges: [Charge], column: Column) -> Int {
  rows.sum(row => if is_in(group, row.line, charges) { cents(row.figures, column) } else { 0 })
}

// The same, for what's printed on some documents, taken together.
spec fn printed_in(group: Group, documents: [Taxed], charges: [Charge], column: Column) -> Int {
  documents.sum(each => sum_in(group, each.document.rows, charges, column))
}

// Says that a row is the by-line one with another tax, which is less than a cent from exact.
spec fn is_retaxed(row: Row, priced: Row, charges: [Charge]) -> Bool {
  charge = charges.get(row.line - 1) else return false
  group = Group { rate: charge.rate, includes_tax: charge.includes_tax }
  price = if charge.includes_tax { row.figures.total } else { row.figures.net }
  row.line == priced.line
    and row.quantity == priced.quantity
    and row.earlier == priced.earlier
    and row.figures.discount == priced.figures.discount
    and price == (if charge.includes_tax { priced.figures.total } else { priced.figures.net })
    and group.is_near_tax(row.figures.tax, price)
}

// Says that what's printed is the by-line document, but for what its rounding does to the tax.
spec fn is_rounded_by(rounding: Rounding, taxed: Taxed, charges: [Charge]) -> Bool {
  taxed.rounding == rounding and match rounding {
    :line => taxed.document == taxed.by_line
    :rate => taxed.document.rows.size == taxed.by_line.rows.size
      and every index, row in taxed.document.rows {
        is_retaxed(row, taxed.by_line.rows[index], charges)
      }
  }
}

pub fn Books.new(bill: Bill, notes: [CreditNote], rounding: Rounding) -> Books {
  claim never panics
  claim succeeds == are_valid(notes, bill)

  // All that's claimed of `bill` and `credits.issue` is true of what's printed by line. By rate,
  // it's true of the items, the discounts and the prices after discounts.
  claim if succeeds {
    result.invoice.by_line == bill.document
      and is_rounded_by(rounding, result.invoice, bill.charges)
  }

  claim if succeeds {
    result.credit_notes.size == notes.size
      and result.credit_notes.map(each => each.by_line) == credits.issue(bill, notes)
      and every each in result.credit_notes { is_rounded_by(rounding, each, bill.charges) }
  }

  // By rate, a group's tax is the tax on its whole amount, rounded once. That's true of the
  // invoice, and of its credit notes so far, taken together.
  claim if succeeds and rounding is :rate {
    every group: Group {
      sum_in(group, result.invoice.document.rows, bill.charges, :tax) == group.rounded_tax(
        sum_in(group, result.invoice.document.rows, bill.charges, price_column(group))
      )
    }
  }

  claim if succeeds and rounding is :rate {
    every count in 0..=notes.size, group: Group {
      printed_in(group, result.credit_notes[..count], bill.charges, :tax) == group.rounded_tax(
        printed_in(group, result.credit_notes[..count], bill.charges, price_column(group))
      )
    }
  }

  // Each note is rounded by nothing but its own rows and the notes before it.
  claim if succeeds and rounding is :rate { is_chain(result.credit_notes, bill.charges) }

  issued = credits.issue(bill, notes)
  proof documents_fit(bill, notes)
  match rounding {
    :line => Books {
      invoice: by_line(bill.document),
      credit_notes: issued.map(each => by_line(each)),
    }
    :rate => Books {
      invoice: by_rate(bill.document, bill.charges, Map()),
      credit_notes: notes_by_rate(issued, bill.charges),
    }
  }
}

// Says that no more is credited than was charged, and just as much if everything was returned.
spec fn comes_back(credit: Int, charge: Int, is_returned: Bool) -> Bool {
  credit <= charge and if is_returned { credit == charge }
}

spec fn is_group_returned(group: Group, bill: Bill, notes: [CreditNote]) -> Bool {
  every row in bill.document.rows {
    if is_in(group, row.line, bill.charges) { units_returned(notes, row.line) == row.quantity }
  }
}

pub spec fn is_all_returned(bill: Bill, notes: [CreditNote]) -> Bool {
  every row in bill.document.rows { units_returned(notes, row.line) == row.quantity }
}

// However tax is rounded, nobody gets back more than they were charged, or is charged by a credit
// note. Once all of a group's lines are back, so is exactly what it was charged, in every column.
pub proof fn each_group_comes_back(bill: Bill, notes: [CreditNote], rounding: Rounding) {
  claim if Books(bill, notes, rounding) returns books {
    every group: Group, column: Column {
      comes_back(
        printed_in(group, books.credit_notes, bill.charges, column),
        sum_in(group, books.invoice.document.rows, bill.charges, column),
        is_group_returned(group, bill, notes),
      )
    }
  }

  claim if Books(bill, notes, rounding) returns books {
    every each in books.credit_notes { never_charges(each.document) }
  }

  if Books(bill, notes, rounding) returns books {
    issued = credits.issue(bill, notes)
    prove every group: Group, column: Column {
      comes_back(
        priced_in(group, issued, bill.charges, column),
        sum_in(group, bill.document.rows, bill.charges, column),
        is_group_returned(group, bill, notes),
      )
    } by {
      lines_bound_group(group, issued, bill, column, bill.charges.size)
    }

    prove every group: Group, column: Column {
      comes_back(
        printed_in(group, books.credit_notes, bill.charges, column),
        sum_in(group, books.invoice.document.rows, bill.charges, column),
        is_group_returned(group, bill, notes),
      )
    } by {
      prove books.credit_notes[..notes.size] == books.credit_notes
      documents_fit(bill, notes)
      group_follows_prices(
        group,
        books,
        issued,
        rounding,
        bill.charges,
        is_group_returned(group, bill, notes),
      )
    }

    prove every at, each in books.credit_notes {
      each.by_line == issued[at] and never_charges(issued[at])
    }
  }
}

// So the same is true of each rate in the summaries, and of the totals.
pub proof fn everything_comes_back(bill: Bill, notes: [CreditNote], rounding: Rounding) {
  claim if Books(bill, notes, rounding) returns books {
    every rate: Rate, column: Column {
      comes_back(
        books.credit_notes.sum(each => sum_at(rate, each.document.rows, bill.charges, column)),
        sum_at(rate, books.invoice.document.rows, bill.charges, column),
        is_all_returned(bill, notes),
      )
    }
  } by {
    each_group_comes_back(bill, notes, rounding)
    if Books(bill, notes, rounding) returns books {
      groups_make_rates(books, bill.charges, is_all_returned(bill, notes))
    }
  }

  claim if Books(bill, notes, rounding) returns books {
    every column: Column {
      comes_back(
        books.credit_notes.sum(each => cents(each.document.totals, column)),
        cents(books.invoice.document.totals, column),
        is_all_returned(bill, notes),
      )
    }
  } by {
    if Books(bill, notes, rounding) returns books {
      documents_fit(bill, notes)
      issued = credits.issue(bill, notes)
      prove every at, each in books.credit_notes {
        each.by_line == issued[at] and is_sound(issued[at], bill.charges)
      }

      groups_make_totals(books, bill.charges, is_all_returned(bill, notes))
    }
  }
}

pub spec fn cents_credited(notes: [Taxed]) -> Int {
  notes.sum(each => cents(each.document.totals, :total))
}

// Says that no total is negative, and that they're small enough to add up.
pub spec fn has_sound_totals(books: Books) -> Bool {
  0
      <= cents_credited(books.credit_notes)
      <= books.invoice.document.totals.total.units
      <= 2 * max_amount.units
    and every each in books.credit_notes { each.document.totals.total >= 0 }
}

pub proof fn totals_are_sound(bill: Bill, notes: [CreditNote], rounding: Rounding) {
  claim if Books(bill, notes, rounding) returns books { has_sound_totals(books) }

  if Books(bill, notes, rounding) returns books {
    invoice_total_fits(bill, books.invoice, rounding)
    prove every each in books.credit_notes { each.document.totals.total >= 0 } by {
      each_group_comes_back(bill, notes, rounding)
    }

    everything_comes_back(bill, notes, rounding)
  }
}

// A note that has been sent out stays as it was, however many are added after it.
pub proof fn later_notes_change_nothing(
  bill: Bill,
  notes: [CreditNote],
  rounding: Rounding,
  count: Int,
) {
  require 0 <= count <= notes.size

  claim if Books(bill, notes, rounding) returns books {
    Books(bill, notes[..count], rounding).credit_notes.map(each => each.document)
      == books.credit_notes[..count].map(each => each.document)
  }

  credits.later_notes_change_nothing(bill, notes, count)
  if Books(bill, notes, rounding) returns books {
    fewer = Books(bill, notes[..count], rounding).credit_notes
    prove every at in 0..count { fewer[at].by_line == books.credit_notes[at].by_line }
    prove every at in 0..count { fewer[at].document == books.credit_notes[at].document } by {
      if rounding is :rate { chains_agree(fewer, books.credit_notes, bill.charges, at) }
    }
  }
}

fn by_line(document: Document) -> Taxed { Taxed { rounding: :line, by_line: document, document } }

fn notes_by_rate(issued: [Document], charges: [Charge]) -> List<Taxed> {
  proved require every each in issued { is_sound(each, charges) }
  proved require every group: Group {
    priced_in(group, issued, charges, price_column(group)) <= max_amount.units
  }

  claim never panics
  claim result.size == issued.size and every at, note in result {
    note.by_line == issued[at] and is_rounded_by(:rate, note, charges)
  }

  claim every count in 0..=issued.size, group: Group {
    is_rounded_once(group, result[..count], charges)
  }

  claim is_chain(result, charges)

  var notes = List<Taxed>(), earlier = Tally()
  for at, each in issued {
    invariant is_chain(notes, charges) and identical(earlier, tally_before(notes, notes.size))
    invariant notes.size == at and every index, note in notes {
      note.by_line == issued[index] and is_rounded_by(:rate, note, charges)
    }

    invariant every group: Group {
      held(earlier, group) == priced_in(group, issued[..at], charges, price_column(group))
    }

    invariant every group: Group {
      held(earlier, group) == printed_in(group, notes, charges, price_column(group))
    }

    invariant every group: Group {
      group.rounded_tax(held(earlier, group)) == printed_in(group, notes, charges, :tax)
    }

    invariant every count in 0..=at, group: Group {
      is_rounded_once(group, notes[..count], charges)
    }

    prove every group: Group {
      held(earlier, group) + sum_in(group, each.rows, charges, price_column(group))
        <= max_amount.units
    } by {
      first_notes_fit(group, issued, charges, at)
    }

    note = by_rate(each, charges, earlier)
    earlier = note.so_far
    notes.push(note)
  }

  notes
}

fn by_rate(priced: Document, charges: [Charge], earlier: Tally) -> Taxed {
  proved require is_sound(priced, charges) and has_room(earlier, priced.rows, charges)

  claim never panics
  claim result.by_line == priced and is_rounded_by(:rate, result, charges)
  claim every group: Group {
    held(result.so_far, group)
      == held(earlier, group) + sum_in(group, priced.rows, charges, price_column(group))
  }

  claim every group: Group {
    sum_in(group, result.document.rows, charges, price_column(group))
      == sum_in(group, priced.rows, charges, price_column(group))
  }

  claim every group: Group {
    sum_in(group, result.document.rows, charges, :tax)
      == group.rounded_tax(held(result.so_far, group)) - group.rounded_tax(held(earlier, group))
  }

  so_far = tally_after(earlier, priced.rows, charges)

  var taxes = Map<Group, List<Amount>>()
  for group, _ in so_far {
    invariant every other: Group {
      if so_far.has(other) and not _rest.has(other) {
        taxes.get(other) is some(shares)
          and is_spread(shares, other, priced.rows, charges, held(earlier, other))
      }
    }

    taxes[group] = taxes_in(group, priced.rows, charges, earlier.get(group) else 0)
  }

  var document = Document()
  for index, row in priced.rows {
    invariant document.rows.size == index and every at, each in document.rows {
      is_retaxed(each, priced.rows[at], charges)
        and each.figures.tax == taxes[charges[each.line - 1].group()][at]
    }

    invariant document.totals.discount.units
      == priced.rows[..index].sum(each => each.figures.discount.units)
    invariant 0
      <= document.totals.net.units
      <= priced.rows[..index].sum(each => each.figures.total.units)
    invariant 0
      <= document.totals.tax.units
      <= priced.rows[..index].sum(each => each.figures.total.units)
    invariant document.totals.total.units == document.totals.net.units + document.totals.tax.units

    prove priced.rows[..index + 1].sum(each => each.figures.total.units)
      <= priced.totals.total.units
    prove 0
      <= priced.rows[..index + 1].sum(each => each.figures.discount.units)
      <= priced.totals.discount.units
    charge = charges[row.line - 1]
    document.add(with_tax(row, charge, taxes[charge.group()][index]))
  }

  prove every group: Group {
    sum_in(group, document.rows, charges, :tax)
      == group.rounded_tax(held(so_far, group)) - group.rounded_tax(held(earlier, group))
  } by {
    if taxes.get(group) is some(shares) and so_far.has(group) {
      shares_add_up(shares, group, document.rows, charges)
    }
  }

  Taxed { rounding: :rate, by_line: priced, document, earlier, so_far }
}

fn tally_after(earlier: Tally, rows: [Row], charges: [Charge]) -> Tally {
  proved require are_sound(rows, charges) and has_room(earlier, rows, charges)

  claim never panics
  claim every group: Group {
    held(result, group) == held(earlier, group) + sum_in(group, rows, charges, price_column(group))
  }

  claim every group: Group {
    result.has(group) == (earlier.has(group) or rows.any(row => is_in(group, row.line, charges)))
  }

  var tally = copy earlier
  for at, row in rows {
    invariant every group: Group {
      held(tally, group)
        == held(earlier, group) + sum_in(group, rows[..at], charges, price_column(group))
    }

    invariant every group: Group {
      tally.has(group)
        == (earlier.has(group) or rows[..at].any(each => is_in(group, each.line, charges)))
    }

    prove every group: Group {
      sum_in(group, rows[..at + 1], charges, price_column(group))
        <= sum_in(group, rows, charges, price_column(group))
    }

    charge = charges[row.line - 1]
    tally.get_or_insert(charge.group(), 0) += charge.amount_in(row.figures)
  }

  tally
}

// Returns a tax for every row, which is nothing for a row that's in another group.
fn taxes_in(group: Group, rows: [Row], charges: [Charge], earlier: Amount) -> List<Amount> {
  proved require are_sound(rows, charges)
  proved require earlier.units + sum_in(group, rows, charges, price_column(group))
    <= max_amount.units

  claim never panics
  claim is_spread(result, group, rows, charges, earlier.units)

  amounts = rows.map(row => {
    charge = charges[row.line - 1]
    Amount(if charge.group() == group { charge.amount_in(row.figures) } else { 0 })
  })

  prove amounts.sum(amount => amount.units) == sum_in(group, rows, charges, price_column(group))
  group.spread(amounts, earlier)
}

// A price that includes tax is still what the customer pays, so there the net amount moves.
fn with_tax(row: Row, charge: Charge, tax: Amount) -> Row {
  amount = charge.amount_in(row.figures)
  net: Money = if charge.includes_tax { amount - tax } else { amount }
  Row { ..row, figures: Figures { discount: row.figures.discount, net, tax, total: net + tax } }
}
