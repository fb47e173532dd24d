// The theorems about what credit notes give back, however tax is rounded.
part of books

// Says that no more is credited than was charged, and just as much if everything was returned.
spec fn comes_back(credit: Int, charge: Int, is_returned: Bool) -> Bool {
  credit <= charge and if is_returned { credit == charge }
}

spec fn is_group_returned(group: Group, bill: Bill, notes: [CreditNote]) -> Bool {
  every row in bill.document.rows {
    if is_in(group, row.line, bill.charges) { units_returned(notes, row.line) == row.quantity }
  }
}

pub spec fn is_all_returned(bill: Bill, notes: [CreditNote]) -> Bool {
  every row in bill.document.rows { units_returned(notes, row.line) == row.quantity }
}

// However tax is rounded, nobody gets back more than they were charged, or is charged by a credit
// note. Once all of a group's lines are back, so is exactly what it was charged, in every column.
pub proof fn each_group_comes_back(bill: Bill, notes: [CreditNote], rounding: Rounding) {
  claim if Books(bill, notes, rounding) returns books {
    every group: Group, column: Column {
      comes_back(
        printed_in(group, books.credit_notes, bill.charges, column),
        sum_in(group, books.invoice.document.rows, bill.charges, column),
        is_group_returned(group, bill, notes),
      )
    }
  }

  claim if Books(bill, notes, rounding) returns books {
    every each in books.credit_notes { never_charges(each.document) }
  }

  if Books(bill, notes, rounding) returns books {
    issued = credits.issue(bill, notes)
    prove every group: Group, column: Column {
      comes_back(
        priced_in(group, issued, bill.charges, column),
        sum_in(group, bill.document.rows, bill.charges, column),
        is_group_returned(group, bill, notes),
      )
    } by {
      lines_bound_group(group, issued, bill, column, bill.charges.size)
    }

    prove every group: Group, column: Column {
      comes_back(
        printed_in(group, books.credit_notes, bill.charges, column),
        sum_in(group, books.invoice.document.rows, bill.charges, column),
        is_group_returned(group, bill, notes),
      )
    } by {
      prove books.credit_notes[..notes.size] == books.credit_notes
      notes_fit(bill, notes)
      group_follows_prices(
        group,
        books,
        issued,
        rounding,
        bill.charges,
        is_group_returned(group, bill, notes),
      )
    }

    prove every at, each in books.credit_notes {
      each.by_line == issued[at] and never_charges(issued[at])
    }
  }
}

// So the same is true of each rate in the summaries, and of the totals.
pub proof fn everything_comes_back(bill: Bill, notes: [CreditNote], rounding: Rounding) {
  claim if Books(bill, notes, rounding) returns books {
    every rate: Rate, column: Column {
      comes_back(
        books.credit_notes.sum(each => sum_at(rate, each.document.rows, bill.charges, column)),
        sum_at(rate, books.invoice.document.rows, bill.charges, column),
        is_all_returned(bill, notes),
      )
    }
  } by {
    each_group_comes_back(bill, notes, rounding)
    if Books(bill, notes, rounding) returns books {
      groups_make_rates(books, bill.charges, is_all_returned(bill, notes))
    }
  }

  claim if Books(bill, notes, rounding) returns books {
    every column: Column {
      comes_back(
        books.credit_notes.sum(each => cents(each.document.totals, column)),
        cents(books.invoice.document.totals, column),
        is_all_returned(bill, notes),
      )
    }
  } by {
    if Books(bill, notes, rounding) returns books {
      notes_fit(bill, notes)
      issued = credits.issue(bill, notes)
      prove every at, each in books.credit_notes {
        each.by_line == issued[at] and is_sound(issued[at], bill.charges)
      }

      groups_make_totals(books, bill.charges, is_all_returned(bill, notes))
    }
  }
}

pub spec fn cents_credited(notes: [Taxed]) -> Int {
  notes.sum(each => cents(each.document.totals, :total))
}

// Says that no total is negative, and that they're small enough to add up.
pub spec fn has_sound_totals(books: Books) -> Bool {
  0
      <= cents_credited(books.credit_notes)
      <= books.invoice.document.totals.total.units
      <= 2 * max_amount.units
    and every each in books.credit_notes { each.document.totals.total >= 0 }
}

pub proof fn totals_are_sound(bill: Bill, notes: [CreditNote], rounding: Rounding) {
  claim if Books(bill, notes, rounding) returns books { has_sound_totals(books) }

  if Books(bill, notes, rounding) returns books {
    invoice_total_fits(bill, books.invoice, rounding)
    prove every each in books.credit_notes { each.document.totals.total >= 0 } by {
      each_group_comes_back(bill, notes, rounding)
    }

    everything_comes_back(bill, notes, rounding)
  }
}

// A note that has been sent out stays as it was, however many are added after it.
pub proof fn later_notes_change_nothing(
  bill: Bill,
  notes: [CreditNote],
  rounding: Rounding,
  count: Int,
) {
  require 0 <= count <= notes.size

  claim if Books(bill, notes, rounding) returns books {
    Books(bill, notes[..count], rounding).credit_notes.map(each => each.document)
      == books.credit_notes[..count].map(each => each.document)
  }

  credits.later_notes_change_nothing(bill, notes, count)
  if Books(bill, notes, rounding) returns books {
    fewer = Books(bill, notes[..count], rounding).credit_notes
    prove every at in 0..count { fewer[at].by_line == books.credit_notes[at].by_line }
    prove every at in 0..count { fewer[at].document == books.credit_notes[at].document } by {
      if rounding is :rate { chains_agree(fewer, books.credit_notes, bill.charges, at) }
    }
  }
}
