// The lemmas and invariants behind the claims in credits.stet.
part of credits

proof fn row_is_in_proportion(row: Row, item: Item, earlier: Int, charges: [Charge]) {
  require credits_item(row, item, earlier, charges)

  claim is_in_proportion(row, charges)

  charge = charges[row.line - 1]
  before = charge.for_units(row.earlier)
  after = charge.for_units(row.earlier + row.quantity)
  prove cents(row.figures, :discount) == after.discount.units - before.discount.units
  prove cents(row.figures, :net) == after.net.units - before.net.units
  prove cents(row.figures, :tax) == after.tax.units - before.tax.units
  prove cents(row.figures, :total) == after.total.units - before.total.units
}

// Says that each row has the figures for as many units of its line as have been returned.
spec fn is_tally(returned: [Row], charges: [Charge]) -> Bool {
  returned.size == charges.size and every index, row in returned {
    row.line == index + 1
      and row.earlier == 0
      and 0 <= row.quantity <= charges[index].quantity
      and row.figures == charges[index].for_units(row.quantity)
  }
}

proof fn tally_is_within_bill(returned: [Row], bill: Bill) {
  require is_tally(returned, bill.charges)

  claim every index in 0..returned.size, column: Column {
    0 <= cents(returned[index].figures, column) <= cents(bill.document.rows[index].figures, column)
  } by {
    more_units_cost_more(bill.charges[index], 0, returned[index].quantity)
    more_units_cost_more(
      bill.charges[index],
      returned[index].quantity,
      bill.charges[index].quantity,
    )
  }

  claim every column: Column {
    0 <= column_sum(returned, column) <= cents(bill.document.totals, column)
  }

  totals_are_column_sums(bill.document)
}

// Says that a tally has grown by just these items, which were priced as `document`.
spec fn has_grown(before: [Row], after: [Row], items: [Item], document: Document) -> Bool {
  after.size == before.size
    and (every index, row in after {
      row.quantity == before[index].quantity + units_on(items, index + 1)
    })
    and (every index in 0..after.size, column: Column {
      cents(after[index].figures, column)
        == cents(before[index].figures, column) + credit_on(document.rows, index + 1, column)
    })
    and every column: Column {
      column_sum(after, column) == column_sum(before, column) + cents(document.totals, column)
    }
}

// The same as `credits_items`, with a tally in place of the earlier notes.
spec fn follows_tally(rows: [Row], items: [Item], tally: [Row], charges: [Charge]) -> Bool {
  rows.size == items.size and every at, item in items {
    1 <= item.line <= tally.size
      and credits_item(
        rows[at],
        item,
        tally[item.line - 1].quantity + units_on(items[..at], item.line),
        charges,
      )
  }
}
