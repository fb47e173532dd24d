// An invoice and its credit notes, with tax rounded as the invoice has it. They're always priced by
// line first. Rounding by rate then keeps each discount and price, and works out the tax again.
import ./bill { Bill, Charge }
import ./credits
import ./document { Document, Figures, Row }
import ./groups { Group }
import ./invoice { CreditNote }
import ./money { Amount, Money }
import ./tax { Rounding }

// What each group's prices come to after discounts. A group that has had no row isn't listed.
pub type Tally = Map<Group, Amount>

// An invoice or a credit note. `document` is what's printed.
pub data Taxed {
  rounding: Rounding,
  by_line: Document,
  document: Document,
  earlier: Tally = Map(),  // by rate, what the credit notes before this one came to
  so_far: Tally = Map(),   // the same, with this document's own rows
}

pub data Books { invoice: Taxed, credit_notes: List<Taxed> }

pub fn Books.new(bill: Bill, notes: [CreditNote], rounding: Rounding) -> Books {
  issued = credits.issue(bill, notes)
  match rounding {
    :line => Books {
      invoice: by_line(bill.document),
      credit_notes: issued.map(each => by_line(each)),
    }
    :rate => Books {
      invoice: by_rate(bill.document, bill.charges, Map()),
      credit_notes: notes_by_rate(issued, bill.charges),
    }
  }
}

fn by_line(document: Document) -> Taxed { Taxed { rounding: :line, by_line: document, document } }

fn notes_by_rate(issued: [Document], charges: [Charge]) -> List<Taxed> {
  var notes = List<Taxed>(), earlier = Tally()
  for each in issued {
    note = by_rate(each, charges, earlier)
    earlier = note.so_far
    notes.push(note)
  }

  notes
}

fn by_rate(priced: Document, charges: [Charge], earlier: Tally) -> Taxed {
  so_far = tally_after(earlier, priced.rows, charges)

  // Each group has a tax for every row, which is nothing for the rows of other groups.
  var taxes = Map<Group, List<Amount>>()
  for group, _ in so_far {
    taxes[group] = group.spread(amounts_in(group, priced.rows, charges), earlier.get(group) else 0)
  }

  var document = Document()
  for index, row in priced.rows {
    charge = charges[row.line - 1]
    document.add(with_tax(row, charge, taxes[charge.group()][index]))
  }

  Taxed { rounding: :rate, by_line: priced, document, earlier, so_far }
}

fn tally_after(earlier: Tally, rows: [Row], charges: [Charge]) -> Tally {
  var tally = copy earlier
  for row in rows {
    charge = charges[row.line - 1]
    tally.get_or_insert(charge.group(), 0) += charge.amount_in(row.figures)
  }

  tally
}

// Returns each row's price after discounts, or nothing for a row that's in another group.
fn amounts_in(group: Group, rows: [Row], charges: [Charge]) -> List<Amount> {
  rows.map(row => {
    charge = charges[row.line - 1]
    Amount(if charge.group() == group { charge.amount_in(row.figures) } else { 0 })
  })
}

// A price that includes tax is still what the customer pays, so there the net amount moves.
fn with_tax(row: Row, charge: Charge, tax: Amount) -> Row {
  amount = charge.amount_in(row.figures)
  net: Money = if charge.includes_tax { amount - tax } else { amount }
  Row { ..row, figures: Figures { discount: row.figures.discount, net, tax, total: net + tax } }
}
