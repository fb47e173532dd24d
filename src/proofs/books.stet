// The lemmas behind the claims in books.stet.
part of books

// A group's rows can be added up line by line.
proof fn rows_by_line(group: Group, rows: [Row], charges: [Charge], column: Column, count: Int) {
  require 0 <= count <= charges.size

  claim sum_in(group, rows, charges[..count], column)
    == sum_in(group, rows, charges[..max(count - 1, 0)], column)
      + if is_in(group, count, charges) { credit_on(rows, count, column) } else { 0 }
}

// If each of a group's lines is credited no more than it was charged, or just that, so is the
// group.
proof fn lines_bound_group(
  group: Group,
  issued: [Document],
  bill: Bill,
  column: Column,
  count: Int,
) {
  require 0 <= count <= bill.charges.size
  require every row in bill.document.rows {
    credited(issued, row.line, column) <= cents(row.figures, column)
  }

  claim priced_in(group, issued, bill.charges[..count], column)
    <= sum_in(group, bill.document.rows[..count], bill.charges, column)
  claim if every row in bill.document.rows {
    if is_in(group, row.line, bill.charges) {
      credited(issued, row.line, column) == cents(row.figures, column)
    }
  } {
    priced_in(group, issued, bill.charges[..count], column)
      == sum_in(group, bill.document.rows[..count], bill.charges, column)
  }

  if count > 0 {
    lines_bound_group(group, issued, bill, column, count - 1)
    notes_by_line(group, issued, bill.charges, column, count)
  }
}

proof fn notes_by_line(
  group: Group,
  issued: [Document],
  charges: [Charge],
  column: Column,
  count: Int,
) {
  require 0 < count <= charges.size

  claim priced_in(group, issued, charges[..count], column)
    == priced_in(group, issued, charges[..count - 1], column)
      + if is_in(group, count, charges) { credited(issued, count, column) } else { 0 }

  if issued.last() is some(last) {
    notes_by_line(group, issued[..issued.size - 1], charges, column, count)
    rows_by_line(group, last.rows, charges, column, count)
  }
}

// No invoice that was priced by line is too large to be rounded by rate.
proof fn bill_fits(bill: Bill) {
  claim is_sound(bill.document, bill.charges)
  claim every group: Group {
    sum_in(group, bill.document.rows, bill.charges, price_column(group)) <= max_amount.units
  }

  first_lines_fit(bill.document.rows, bill.charges, bill.charges.size)
}

proof fn first_lines_fit(rows: [Row], charges: [Charge], count: Int) {
  require 0 <= count <= rows.size, rows.size == charges.size
  require every index, row in rows {
    row.line == index + 1
      and charges[index].amount_in(row.figures) == charges[index].amount
      and row.figures.total.units <= 2 * charges[index].amount.units
  }

  spec prices = charges[..count].sum(charge => charge.amount.units)
  claim rows[..count].sum(row => row.figures.total.units) <= 2 * prices
  claim every group: Group {
    sum_in(group, rows[..count], charges, price_column(group)) <= prices
  }

  if count > 0 { first_lines_fit(rows, charges, count - 1) }
}

// No credit note that was priced by line is too large to be rounded by rate.
proof fn notes_fit(bill: Bill, notes: [CreditNote]) {
  claim if credits.issue(bill, notes) returns issued {
    every each in issued { is_sound(each, bill.charges) }
  }

  claim if credits.issue(bill, notes) returns issued {
    every group: Group {
      priced_in(group, issued, bill.charges, price_column(group)) <= max_amount.units
    }
  }

  bill_fits(bill)
  if credits.issue(bill, notes) returns issued {
    credits.credits_are_in_proportion(bill, notes)
    prove every each in issued { are_sound(each.rows, bill.charges) }
    prove every each in issued { cents(each.totals, :total) >= 0 }
    prove issued.sum(each => cents(each.totals, :total)) <= cents(bill.document.totals, :total)
    prove every group: Group {
      priced_in(group, issued, bill.charges, price_column(group)) <= max_amount.units
    } by {
      lines_bound_group(group, issued, bill, price_column(group), bill.charges.size)
    }
  }
}
