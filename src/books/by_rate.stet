// Rounds tax by rate, starting from documents that were priced by line.
part of books

fn round_notes_by_rate(issued: [Document], charges: [Charge]) -> List<Taxed> {
  proved require every each in issued { is_sound(each, charges) }
  proved require every group: Group {
    priced_in(group, issued, charges, price_column(group)) <= max_amount.units
  }

  claim never panics
  claim result.size == issued.size and every at, note in result {
    note.by_line == issued[at] and is_rounded_by(:rate, note, charges)
  }

  claim every count in 0..=issued.size, group: Group {
    is_rounded_once(group, result[..count], charges)
  }

  claim is_chain(result, charges)

  var notes = List<Taxed>(), earlier = GroupPrices()
  for at, each in issued {
    invariant is_chain(notes, charges) and identical(earlier, prices_before(notes, notes.size))
    invariant notes.size == at and every index, note in notes {
      note.by_line == issued[index] and is_rounded_by(:rate, note, charges)
    }

    invariant every group: Group {
      held(earlier, group) == priced_in(group, issued[..at], charges, price_column(group))
    }

    invariant every group: Group {
      held(earlier, group) == printed_in(group, notes, charges, price_column(group))
    }

    invariant every group: Group {
      group.rounded_tax(held(earlier, group)) == printed_in(group, notes, charges, :tax)
    }

    invariant every count in 0..=at, group: Group {
      is_rounded_once(group, notes[..count], charges)
    }

    prove every group: Group {
      held(earlier, group) + sum_in(group, each.rows, charges, price_column(group))
        <= max_amount.units
    } by {
      first_notes_fit(group, issued, charges, at)
    }

    note = round_by_rate(each, charges, earlier)
    earlier = note.so_far
    notes.push(note)
  }

  notes
}

fn round_by_rate(priced: Document, charges: [Charge], earlier: GroupPrices) -> Taxed {
  proved require is_sound(priced, charges) and has_room(earlier, priced.rows, charges)

  claim never panics
  claim result.by_line == priced and is_rounded_by(:rate, result, charges)
  claim every group: Group {
    held(result.so_far, group)
      == held(earlier, group) + sum_in(group, priced.rows, charges, price_column(group))
  }

  claim every group: Group {
    sum_in(group, result.document.rows, charges, price_column(group))
      == sum_in(group, priced.rows, charges, price_column(group))
  }

  claim every group: Group {
    sum_in(group, result.document.rows, charges, :tax)
      == group.rounded_tax(held(result.so_far, group)) - group.rounded_tax(held(earlier, group))
  }

  so_far = prices_after(earlier, priced.rows, charges)

  var taxes = Map<Group, List<Amount>>()
  for group, _ in so_far {
    invariant every other: Group {
      if so_far.has(other) and not _rest.has(other) {
        taxes.get(other) is some(shares)
          and is_spread(shares, other, priced.rows, charges, held(earlier, other))
      }
    }

    taxes[group] = taxes_in(group, priced.rows, charges, earlier.get(group) else 0)
  }

  var document = Document()
  for index, row in priced.rows {
    invariant document.rows.size == index and every at, each in document.rows {
      is_retaxed(each, priced.rows[at], charges)
        and each.figures.tax == taxes[charges[each.line - 1].group()][at]
    }

    invariant document.totals.discount.units
      == priced.rows[..index].sum(each => each.figures.discount.units)
    invariant 0
      <= document.totals.net.units
      <= priced.rows[..index].sum(each => each.figures.total.units)
    invariant 0
      <= document.totals.tax.units
      <= priced.rows[..index].sum(each => each.figures.total.units)
    invariant document.totals.total.units == document.totals.net.units + document.totals.tax.units

    prove priced.rows[..index + 1].sum(each => each.figures.total.units)
      <= priced.totals.total.units
    prove 0
      <= priced.rows[..index + 1].sum(each => each.figures.discount.units)
      <= priced.totals.discount.units
    charge = charges[row.line - 1]
    document.add(with_tax(row, charge, taxes[charge.group()][index]))
  }

  prove every group: Group {
    sum_in(group, document.rows, charges, :tax)
      == group.rounded_tax(held(so_far, group)) - group.rounded_tax(held(earlier, group))
  } by {
    if taxes.get(group) is some(shares) and so_far.has(group) {
      shares_add_up(shares, group, document.rows, charges)
    }
  }

  Taxed { rounding: :rate, by_line: priced, document, earlier, so_far }
}

fn prices_after(earlier: GroupPrices, rows: [Row], charges: [Charge]) -> GroupPrices {
  proved require are_sound(rows, charges) and has_room(earlier, rows, charges)

  claim never panics
  claim every group: Group {
    held(result, group) == held(earlier, group) + sum_in(group, rows, charges, price_column(group))
  }

  claim every group: Group {
    result.has(group) == (earlier.has(group) or rows.any(row => is_in(group, row.line, charges)))
  }

  var prices = copy earlier
  for at, row in rows {
    invariant every group: Group {
      held(prices, group)
        == held(earlier, group) + sum_in(group, rows[..at], charges, price_column(group))
    }

    invariant every group: Group {
      prices.has(group)
        == (earlier.has(group) or rows[..at].any(each => is_in(group, each.line, charges)))
    }

    prove every group: Group {
      sum_in(group, rows[..at + 1], charges, price_column(group))
        <= sum_in(group, rows, charges, price_column(group))
    }

    charge = charges[row.line - 1]
    prices.get_or_insert(charge.group(), 0) += charge.amount_in(row.figures)
  }

  prices
}

// Returns a tax for every row, which is nothing for a row that's in another group.
fn taxes_in(group: Group, rows: [Row], charges: [Charge], earlier: Amount) -> List<Amount> {
  proved require are_sound(rows, charges)
  proved require earlier.units + sum_in(group, rows, charges, price_column(group))
    <= max_amount.units

  claim never panics
  claim is_spread(result, group, rows, charges, earlier.units)

  amounts = rows.map(row => {
    charge = charges[row.line - 1]
    Amount(if charge.group() == group { charge.amount_in(row.figures) } else { 0 })
  })

  prove amounts.sum(amount => amount.units) == sum_in(group, rows, charges, price_column(group))
  group.spread(amounts, earlier)
}

// A price that includes tax is still what the customer pays, so there the net amount moves.
fn with_tax(row: Row, charge: Charge, tax: Amount) -> Row {
  amount = charge.amount_in(row.figures)
  net: Money = if charge.includes_tax { amount - tax } else { amount }
  Row { ..row, figures: Figures { discount: row.figures.discount, net, tax, total: net + tax } }
}
