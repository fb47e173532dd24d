// An invoice and its credit notes, with tax rounded as the invoice has it. They're always priced by
// line first. Rounding by rate then keeps each discount and price, and works out the tax again.
part books/by_rate, books/returns, proofs/books, proofs/by_rate, proofs/returns

import ./bill { Bill, Charge }
import ./credits { are_valid, credit_on, credited, never_charges, units_returned }
import ./document { Column, Document, Figures, Row, cents, totals_are_column_sums }
import ./groups { Group }
import ./invoice { CreditNote }
import ./money { Amount, Money, max_amount }
import ./summary { sum_at }
import ./tax { Rate, Rounding }

// What each group's prices come to after discounts. A group that has had no row isn't listed.
pub type GroupPrices = Map<Group, Amount>

// An invoice or a credit note. `document` is what's printed.
pub data Taxed {
  rounding: Rounding,
  by_line: Document,
  document: Document,
  earlier: GroupPrices = Map(),  // by rate, what the credit notes before this one came to
  so_far: GroupPrices = Map(),   // the same, with this document's own rows
}

pub data Books { invoice: Taxed, credit_notes: List<Taxed> }

spec fn is_in(group: Group, line: Int, charges: [Charge]) -> Bool {
  1 <= line <= charges.size
    and charges[line - 1].rate == group.rate
    and charges[line - 1].includes_tax == group.includes_tax
}

// The column that has a group's prices after discounts.
spec fn price_column(group: Group) -> Column {
  if group.includes_tax { :total } else { :net }
}

// How many cents a group's rows come to, in one column.
spec fn sum_in(group: Group, rows: [Row], charges: [Charge], column: Column) -> Int {
  rows.sum(row => if is_in(group, row.line, charges) { cents(row.figures, column) } else { 0 })
}

// The same, for what's printed on some documents, taken together.
spec fn printed_in(group: Group, documents: [Taxed], charges: [Charge], column: Column) -> Int {
  documents.sum(each => sum_in(group, each.document.rows, charges, column))
}

// Says that a row is the by-line one with another tax, which is less than a cent from exact.
spec fn is_retaxed(row: Row, priced: Row, charges: [Charge]) -> Bool {
  charge = charges.get(row.line - 1) else return false
  group = Group { rate: charge.rate, includes_tax: charge.includes_tax }
  price = if charge.includes_tax { row.figures.total } else { row.figures.net }
  row.line == priced.line
    and row.quantity == priced.quantity
    and row.earlier == priced.earlier
    and row.figures.discount == priced.figures.discount
    and price == (if charge.includes_tax { priced.figures.total } else { priced.figures.net })
    and group.is_near_tax(row.figures.tax, price)
}

// Says that what's printed is the by-line document, but for what its rounding does to the tax.
spec fn is_rounded_by(rounding: Rounding, taxed: Taxed, charges: [Charge]) -> Bool {
  taxed.rounding == rounding and match rounding {
    :line => taxed.document == taxed.by_line
    :rate => taxed.document.rows.size == taxed.by_line.rows.size
      and every index, row in taxed.document.rows {
        is_retaxed(row, taxed.by_line.rows[index], charges)
      }
  }
}

pub fn Books.new(bill: Bill, notes: [CreditNote], rounding: Rounding) -> Books {
  claim never panics
  claim succeeds == are_valid(notes, bill)

  // All that's claimed of `bill` and `credits.issue` is true of what's printed by line. By rate,
  // it's true of the items, the discounts and the prices after discounts.
  claim if succeeds {
    result.invoice.by_line == bill.document
      and is_rounded_by(rounding, result.invoice, bill.charges)
  }

  claim if succeeds {
    result.credit_notes.size == notes.size
      and result.credit_notes.map(each => each.by_line) == credits.issue(bill, notes)
      and every each in result.credit_notes { is_rounded_by(rounding, each, bill.charges) }
  }

  // By rate, a group's tax is the tax on its whole amount, rounded once. That's true of the
  // invoice, and of its credit notes so far, taken together.
  claim if succeeds and rounding is :rate {
    every group: Group {
      sum_in(group, result.invoice.document.rows, bill.charges, :tax) == group.rounded_tax(
        sum_in(group, result.invoice.document.rows, bill.charges, price_column(group))
      )
    }
  }

  claim if succeeds and rounding is :rate {
    every count in 0..=notes.size, group: Group {
      printed_in(group, result.credit_notes[..count], bill.charges, :tax) == group.rounded_tax(
        printed_in(group, result.credit_notes[..count], bill.charges, price_column(group))
      )
    }
  }

  // Each note is rounded by nothing but its own rows and the notes before it.
  claim if succeeds and rounding is :rate { is_chain(result.credit_notes, bill.charges) }

  issued = credits.issue(bill, notes)
  proof bill_fits(bill)
  proof notes_fit(bill, notes)
  match rounding {
    :line => Books {
      invoice: keep_by_line(bill.document),
      credit_notes: issued.map(each => keep_by_line(each)),
    }
    :rate => Books {
      invoice: round_by_rate(bill.document, bill.charges, Map()),
      credit_notes: round_notes_by_rate(issued, bill.charges),
    }
  }
}

fn keep_by_line(document: Document) -> Taxed {
  Taxed { rounding: :line, by_line: document, document }
}
