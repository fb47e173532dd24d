// The lemmas and invariants behind the claims in books/by_rate.stet.
part of books

spec fn held(prices: GroupPrices, group: Group) -> Int { prices.get(group)?.units else 0 }

// The same as `printed_in`, for documents that were priced by line.
spec fn priced_in(group: Group, documents: [Document], charges: [Charge], column: Column) -> Int {
  documents.sum(each => sum_in(group, each.rows, charges, column))
}

spec fn is_rounded_once(group: Group, documents: [Taxed], charges: [Charge]) -> Bool {
  printed_in(group, documents, charges, :tax)
    == group.rounded_tax(printed_in(group, documents, charges, price_column(group)))
}

// Says that each row is for a line of the invoice, and has figures that a credit for it could.
spec fn are_sound(rows: [Row], charges: [Charge]) -> Bool {
  every row in rows {
    1 <= row.line <= charges.size
      and row.figures.discount >= 0
      and 0 <= row.figures.net <= row.figures.total
      and charges[row.line - 1].amount_in(row.figures) <= max_amount
  }
}

spec fn is_sound(document: Document, charges: [Charge]) -> Bool {
  are_sound(document.rows, charges) and document.totals.total.units <= 2 * max_amount.units
}

spec fn has_room(prices: GroupPrices, rows: [Row], charges: [Charge]) -> Bool {
  every group: Group {
    held(prices, group) + sum_in(group, rows, charges, price_column(group)) <= max_amount.units
  }
}

// Says that the shares are a group's tax on these rows, after `earlier` cents were taxed already.
spec fn is_spread(
  shares: [Amount],
  group: Group,
  rows: [Row],
  charges: [Charge],
  earlier: Int,
) -> Bool {
  shares.size == rows.size
    and shares.sum(share => share.units)
      == group.rounded_tax(earlier + sum_in(group, rows, charges, price_column(group)))
        - group.rounded_tax(earlier)
    and every index, row in rows {
      if is_in(group, row.line, charges) {
        group.is_near_tax(
          shares[index],
          if group.includes_tax { row.figures.total } else { row.figures.net },
        )
      } else {
        shares[index] == 0
      }
    }
}

proof fn shares_add_up(shares: [Amount], group: Group, rows: [Row], charges: [Charge]) {
  require shares.size == rows.size
  require every index, row in rows {
    shares[index].units == if is_in(group, row.line, charges) { row.figures.tax.units } else { 0 }
  }

  claim sum_in(group, rows, charges, :tax) == shares.sum(share => share.units)
}

proof fn first_notes_fit(group: Group, issued: [Document], charges: [Charge], at: Int) {
  require 0 <= at < issued.size, every each in issued { is_sound(each, charges) }

  claim priced_in(group, issued[..at], charges, price_column(group))
      + sum_in(group, issued[at].rows, charges, price_column(group))
    <= priced_in(group, issued, charges, price_column(group))
}

spec fn prices_before(notes: [Taxed], at: Int) -> GroupPrices {
  if notes.get(at - 1) is some(note) { note.so_far } else { GroupPrices() }
}

// Says that each note is just what `round_by_rate` makes of it, after the one before.
spec fn is_chain(notes: [Taxed], charges: [Charge]) -> Bool {
  every at, note in notes {
    earlier = prices_before(notes, at)
    is_sound(note.by_line, charges)
      and has_room(earlier, note.by_line.rows, charges)
      and round_by_rate(note.by_line, charges, earlier) returns _
      and identical(round_by_rate(note.by_line, charges, earlier), note)
  }
}
