// Adds up an invoice or a credit note by tax rate. These are the figures that go on a tax return.
import ./bill { Charge }
import ./document { Column, Document, Figures, Row, cents, column_sum, totals_are_column_sums }
import ./tax { Rate }

spec fn is_taxed_at(row: Row, rate: Rate, charges: [Charge]) -> Bool {
  1 <= row.line <= charges.size and charges[row.line - 1].rate == rate
}

// How many cents the rows at one rate come to, in one column.
pub spec fn sum_at(rate: Rate, rows: [Row], charges: [Charge], column: Column) -> Int {
  rows.sum(row => if is_taxed_at(row, rate, charges) { cents(row.figures, column) } else { 0 })
}

// The rates are in the order that they first appear in. `charges` are the invoice's lines.
pub fn add_up_by_rate(document: Document, charges: [Charge]) -> Map<Rate, Figures> {
  // It lists just the rates that are on the document, each with the sum of its own rows.
  claim every rate: Rate {
    result.has(rate) == document.rows.any(row => is_taxed_at(row, rate, charges))
  }

  claim every rate: Rate, column: Column {
    cents(result.get(rate) else Figures {}, column) == sum_at(rate, document.rows, charges, column)
  }

  // No penny is left off the return, or declared twice.
  claim every column: Column {
    result.values().sum(sum => cents(sum, column)) == cents(document.totals, column)
  }

  var sums = Map<Rate, Figures>()
  for at, row in document.rows {
    invariant every rate: Rate, column: Column {
      cents(sums.get(rate) else Figures {}, column)
        == sum_at(rate, document.rows[..at], charges, column)
    }

    invariant every column: Column {
      sums.values().sum(sum => cents(sum, column)) == column_sum(document.rows[..at], column)
    }

    edit sum = sums.get_or_insert(charges[row.line - 1].rate, Figures {})
    sum = sum.plus(row.figures)
  }

  proof totals_are_column_sums(document)
  sums
}
