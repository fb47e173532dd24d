// Prices credit notes. A credit is what all of a line's returned units come to, less what has been
// credited for the line already, so rounding never builds up from one note to the next.
part proofs/credits

import ./bill { Bill, Charge, more_units_cost_more }
import ./document { Column, Document, Figures, Row, cents, column_sum, totals_are_column_sums }
import ./invoice { CreditNote, Date, Item, is_filled_in }
import ./money { is_near }

pub type Problem =
  | missing_line(note: Text, line: Int)
  | too_many(note: Text, line: Int, left: Int)
  | blank_number
  | repeated(note: Text)
  | before_invoice(note: Text)
  | out_of_order(note: Text, ahead: Text)

spec fn units_on(items: [Item], line: Int) -> Int {
  claim result >= 0

  items.sum(item => if item.line == line { item.quantity } else { 0 })
}

pub spec fn credit_on(rows: [Row], line: Int, column: Column) -> Int {
  rows.sum(row => if row.line == line { cents(row.figures, column) } else { 0 })
}

// How many units of a line the notes ask to credit.
pub spec fn units_returned(notes: [CreditNote], line: Int) -> Int {
  claim result >= 0

  notes.sum(note => units_on(note.items, line))
}

// How many cents the priced notes give back for a line, in one column.
pub spec fn credited(documents: [Document], line: Int, column: Column) -> Int {
  documents.sum(each => credit_on(each.rows, line, column))
}

pub spec fn never_charges(document: Document) -> Bool {
  every row in document.rows {
    row.figures.discount >= 0 and row.figures.net >= 0 and row.figures.tax >= 0
  }
}

// Says that a credit is less than a cent from its units' exact part of the line, and that its tax
// is less than a cent from the exact tax on that credit.
spec fn is_in_proportion(row: Row, charges: [Charge]) -> Bool {
  charge = charges.get(row.line - 1) else return false
  amount = if charge.includes_tax { row.figures.total } else { row.figures.net }
  is_near(amount, charge.amount.units * row.quantity, charge.quantity)
    and row.figures.discount.units == charge.unit_price.units * row.quantity - amount.units
    and match charge.rate {
      :exempt => row.figures.tax == 0
      :percent(percent) => is_near(
        row.figures.tax,
        amount.units * percent.units,
        if charge.includes_tax { 1_000_000 + percent.units } else { 1_000_000 },
      )
    }
}

spec fn have_own_numbers(notes: [CreditNote]) -> Bool {
  (every note in notes { is_filled_in(note.number) })
    and every later in 0..notes.size, earlier in 0..later {
      notes[earlier].number != notes[later].number
    }
}

spec fn are_in_date_order(notes: [CreditNote], invoiced: Date) -> Bool {
  (every note in notes { invoiced <= note.date })
    and every later in 0..notes.size, earlier in 0..later {
      notes[earlier].date <= notes[later].date
    }
}

// Says that the notes have their own numbers, are in date order, and credit only what was sold.
pub spec fn are_valid(notes: [CreditNote], bill: Bill) -> Bool {
  have_own_numbers(notes)
    and are_in_date_order(notes, bill.date)
    and (every note in notes, item in note.items { 1 <= item.line <= bill.charges.size })
    and every row in bill.document.rows { units_returned(notes, row.line) <= row.quantity }
}

// Says that a row credits an item, after `earlier` units of its line were credited already.
spec fn credits_item(row: Row, item: Item, earlier: Int, charges: [Charge]) -> Bool {
  charge = charges.get(item.line - 1) else return false
  row.line == item.line
    and row.quantity == item.quantity
    and row.earlier == earlier
    and 0 <= row.earlier <= charge.quantity - row.quantity
    and every column: Column {
      cents(row.figures, column)
        == cents(charge.for_units(row.earlier + row.quantity), column)
          - cents(charge.for_units(row.earlier), column)
    }
}

// Says that the rows credit these items, in order, after the `earlier` notes.
spec fn credits_items(
  rows: [Row],
  items: [Item],
  earlier: [CreditNote],
  charges: [Charge],
) -> Bool {
  rows.size == items.size and every at, item in items {
    credits_item(
      rows[at],
      item,
      units_returned(earlier, item.line) + units_on(items[..at], item.line),
      charges,
    )
  }
}

// Prices an invoice's credit notes, in the order that they were issued, with tax rounded by line.
pub fn issue(bill: Bill, notes: [CreditNote]) -> List<Document> {
  // However the units are split among notes, what was sold can be credited, and nothing else.
  claim never panics
  claim succeeds == are_valid(notes, bill)

  // Each note's rows are its own items, priced by nothing but the notes before it.
  claim if succeeds {
    result.size == notes.size and every at, note in notes {
      credits_items(result[at].rows, note.items, notes[..at], bill.charges)
    }
  }

  // Once all of a line's units are back, so is exactly what it was charged, in every column.
  claim if succeeds {
    every row in bill.document.rows, column: Column {
      if units_returned(notes, row.line) == row.quantity {
        credited(result, row.line, column) == cents(row.figures, column)
      }
    }
  }

  // Once every line is back, the notes' totals add up to the invoice's.
  claim if succeeds {
    if every row in bill.document.rows { units_returned(notes, row.line) == row.quantity } {
      every column: Column {
        result.sum(each => cents(each.totals, column)) == cents(bill.document.totals, column)
      }
    }
  }

  // Nobody gets back more than they were charged, or is charged by a credit note.
  claim if succeeds {
    every row in bill.document.rows, column: Column {
      units_returned(notes, row.line) <= row.quantity
        and credited(result, row.line, column) <= cents(row.figures, column)
    }
  }

  claim if succeeds {
    every column: Column {
      result.sum(each => cents(each.totals, column)) <= cents(bill.document.totals, column)
    }
  }

  claim if succeeds {
    every each in result { never_charges(each) }
  }

  check_numbers(notes)
  check_dates(notes, bill.date)
  var returned = List.filled_by(bill.charges.size, index => {
    Row { line: index + 1, quantity: 0, figures: Figures {} }
  })

  var documents = List<Document>()
  for at, note in notes {
    invariant documents.size == at and is_tally(returned, bill.charges)
    invariant every each in documents { never_charges(each) }
    invariant every index, each in documents {
      credits_items(each.rows, notes[index].items, notes[..index], bill.charges)
    }

    invariant every index, row in returned {
      row.quantity == units_returned(notes[..at], index + 1)
    }

    invariant every index in 0..returned.size, column: Column {
      cents(returned[index].figures, column) == credited(documents, index + 1, column)
    }

    invariant every column: Column {
      column_sum(returned, column) == documents.sum(each => cents(each.totals, column))
    }

    prove every index in 0..returned.size {
      units_returned(notes[..at], index + 1) + units_on(note.items, index + 1)
        <= units_returned(notes, index + 1)
    }

    documents.push(price(note, bill, edit returned))
  }

  proof tally_is_within_bill(returned, bill)
  prove if every row in bill.document.rows { units_returned(notes, row.line) == row.quantity } {
    returned == bill.document.rows
  }

  proof totals_are_column_sums(bill.document)
  documents
}

// A note that has been sent out stays as it was, however many are added after it.
pub proof fn later_notes_change_nothing(bill: Bill, notes: [CreditNote], count: Int) {
  require 0 <= count <= notes.size

  claim if issue(bill, notes) returns documents {
    issue(bill, notes[..count]) == documents[..count]
  }
}

// Nobody who returns part of a line has to wait for the rest of it to get their money.
pub proof fn credits_are_in_proportion(bill: Bill, notes: [CreditNote]) {
  claim if issue(bill, notes) returns documents {
    every each in documents, row in each.rows { is_in_proportion(row, bill.charges) }
  }

  prove every row: Row, item: Item, earlier: Int {
    if credits_item(row, item, earlier, bill.charges) { is_in_proportion(row, bill.charges) }
  } by {
    row_is_in_proportion(row, item, earlier, bill.charges)
  }
}

// A note that was pasted twice would otherwise be paid twice.
fn check_numbers(notes: [CreditNote]) {
  claim succeeds == have_own_numbers(notes)

  var seen = Set<Text>()
  for at, note in notes {
    invariant every number: Text {
      seen.has(number) == notes[..at].any(each => each.number == number)
    }

    if not is_filled_in(note.number) { fail Problem.blank_number }
    if seen.has(note.number) { fail Problem.repeated(note.number) }
    seen.add(note.number)
  }
}

// A note is priced by those listed ahead of it, so one that's out of order could move a penny.
fn check_dates(notes: [CreditNote], invoiced: Date) {
  claim succeeds == are_in_date_order(notes, invoiced)

  for at, note in notes {
    if note.date < invoiced { fail Problem.before_invoice(note.number) }
    if at > 0 and note.date < notes[at - 1].date {
      fail Problem.out_of_order(note.number, notes[at - 1].number)
    }
  }
}

// `returned` is the tally: a row for each line of the invoice, with all that it has been credited.
fn price(note: CreditNote, bill: Bill, edit returned: List<Row>) -> Document {
  proved require is_tally(returned, bill.charges)

  claim never panics
  claim if (every item in note.items { 1 <= item.line <= bill.charges.size })
      and (every index, row in old returned {
        row.quantity + units_on(note.items, index + 1) <= bill.charges[index].quantity
      }) {
    succeeds
  }

  claim if succeeds { is_tally(returned, bill.charges) and never_charges(result) }
  claim if succeeds { has_grown(old returned, returned, note.items, result) }
  claim if succeeds {
    follows_tally(result.rows, note.items, old returned, bill.charges)
  }

  var document = Document()
  for at, item in note.items {
    invariant is_tally(returned, bill.charges)
    invariant never_charges(document)
    invariant has_grown(old returned, returned, note.items[..at], document)
    invariant follows_tally(document.rows, note.items[..at], old returned, bill.charges)

    if not (1 <= item.line <= bill.charges.size) {
      fail Problem.missing_line(note.number, item.line)
    }

    charge = bill.charges[item.line - 1]
    before = returned[item.line - 1]
    left = charge.quantity - before.quantity
    if item.quantity > left { fail Problem.too_many(note.number, item.line, left) }

    units = before.quantity + item.quantity
    after = Row { line: item.line, quantity: units, figures: charge.for_units(units) }
    proof more_units_cost_more(charge, before.quantity, units)
    figures = after.figures.minus(before.figures)

    // The note's totals stay within the invoice's, so they can't overflow.
    proof tally_is_within_bill(old returned, bill)
    proof tally_is_within_bill(returned.with_item_at(item.line - 1, after), bill)
    prove every column: Column {
      cents(document.totals, column) + cents(figures, column) <= cents(bill.document.totals, column)
    }

    document.add(Row {
      line: item.line,
      quantity: item.quantity,
      earlier: before.quantity,
      figures,
    })

    returned[item.line - 1] = after
  }

  document
}
