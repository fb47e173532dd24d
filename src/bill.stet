// The corrected invoice: what each line is charged, after its discounts and with its tax.
import ./discounts { Spread, all_fit, given, is_stack, left_after }
import ./document { Column, Document, Figures, Row, cents }
import ./groups { Group }
import ./invoice { Date, Invoice, Line, Quantity, is_filled_in, is_identified, trimmed }
import ./money { Amount, Money, fraction, has_cents, is_rounded, max_amount }
import ./tax { Rate, is_tax_on, tax_on }

// A line, with the `amount` that its discounts left of it.
pub data Charge {
  unit_price: Amount,
  quantity: Quantity,
  rate: Rate,
  includes_tax: Bool,
  amount: Amount,
} where amount.units <= unit_price.units * quantity <= max_amount.units

// Returns the figures for this many of the line's units, taken together.
pub fn Charge.for_units(self, units: Int) -> Figures {
  require 0 <= units <= @quantity

  claim result.net + result.tax == result.total
  claim if units == 0 { result == Figures {} }
  claim if units == @quantity { result.discount == @unit_price * units - @amount }
  claim is_rounded(@amount_in(result), @amount.units * units, @quantity)

  amount = fraction(@amount, units, @quantity)
  tax = tax_on(amount, @rate, @includes_tax)
  net: Money = if @includes_tax { amount - tax } else { amount }
  Figures { discount: @unit_price * units - amount, net, tax, total: net + tax }
}

// Returns the figure that's the line's price after discounts, and that its tax is worked out from.
pub fn Charge.amount_in(self, figures: Figures) -> Money {
  if @includes_tax { figures.total } else { figures.net }
}

pub fn Charge.group(self) -> Group { Group { rate: @rate, includes_tax: @includes_tax } }

pub proof fn more_units_cost_more(charge: Charge, fewer: Int, more: Int) {
  require 0 <= fewer <= more <= charge.quantity

  claim every column: Column {
    cents(charge.for_units(fewer), column) <= cents(charge.for_units(more), column)
  }

  small = fraction(charge.amount, fewer, charge.quantity)
  large = fraction(charge.amount, more, charge.quantity)
  money.rounding_keeps_order(
    small,
    large,
    charge.amount.units * fewer,
    charge.amount.units * more,
    charge.quantity,
    charge.unit_price.units * (more - fewer),
  )
  tax.tax_grows_slowly(small, large, charge.rate, charge.includes_tax)
}

pub type Bill {
  pub readonly date: Date,
  pub readonly listed: List<Amount>,  // each line before any discount
  pub readonly spreads: List<Spread>,
  pub readonly charges: List<Charge>,
  pub readonly document: Document,  // with its tax rounded by line
}
  claim @charges.sum(charge => charge.amount.units) <= max_amount.units
  claim @document.rows.size == @charges.size
  claim every index, charge in @charges {
    @document.rows[index] == Row {
      line: index + 1,
      quantity: charge.quantity,
      figures: charge.for_units(charge.quantity),
    }
  }

pub type Problem =
  | blank_number
  | blank_customer
  | blank_currency
  | no_cents(currency: Text)
  | too_much
  | excludes_missing_line(discount: Text, line: Int)

// Says that a line's figures are its price, less its discount, with the right tax.
spec fn is_priced(figures: Figures, line: Line, rate: Rate) -> Bool {
  amount = if line.includes_tax { figures.total } else { figures.net }
  amount.units == line.unit_price.units * line.quantity - figures.discount.units
    and 0 <= amount <= max_amount
    and 0 <= figures.tax <= amount
    and is_tax_on(figures.tax, amount, rate, line.includes_tax)
}

spec fn excludes_own_lines(invoice: Invoice) -> Bool {
  every discount in invoice.discounts, line in discount.excludes { 1 <= line <= invoice.lines.size }
}

spec fn is_within_limit(lines: [Line]) -> Bool {
  lines.sum(line => line.unit_price.units * line.quantity) <= max_amount.units
}

// `rates` has the tax rate of each line.
pub fn Bill.new(invoice: Invoice, rates: [Rate]) -> Bill {
  require rates.size == invoice.lines.size

  // Every valid invoice is accepted, and no other.
  claim never panics
  claim succeeds
    == (is_identified(invoice)
      and has_cents(trimmed(invoice.currency))
      and excludes_own_lines(invoice)
      and is_within_limit(invoice.lines)
      and if listed_amounts(invoice.lines) returns listed { all_fit(invoice.discounts, listed) })

  claim if succeeds {
    result.listed.size == invoice.lines.size and result.document.rows.size == invoice.lines.size
  }

  claim if succeeds { result.date == invoice.date }
  claim if succeeds { is_stack(result.spreads, invoice.discounts, result.listed) }
  claim if succeeds {
    every index, line in invoice.lines {
      result.listed[index].units == line.unit_price.units * line.quantity
        and result.document.rows[index].quantity == line.quantity
        and is_priced(result.document.rows[index].figures, line, rates[index])
    }
  }

  // Credit notes and the summary by rate go by the charges, so those keep each line's own terms.
  claim if succeeds {
    every index, line in invoice.lines {
      result.charges[index].rate == rates[index]
        and result.charges[index].unit_price == line.unit_price
        and result.charges[index].includes_tax == line.includes_tax
    }
  }

  // A line's discount is its shares, and the lines' discounts add up to the invoice's.
  claim if succeeds {
    every index, row in result.document.rows {
      row.figures.discount.units == given(result.spreads, index)
    }
  }

  claim if succeeds {
    result.document.totals.discount.units == result.spreads.sum(each => each.amount.units)
  }

  // A line that every discount excludes is charged in full.
  claim if succeeds {
    every row in result.document.rows {
      if invoice.discounts.all(each => each.excludes.has(row.line)) { row.figures.discount == 0 }
    }
  }

  if not is_filled_in(invoice.number) { fail Problem.blank_number }
  if not is_filled_in(invoice.customer) { fail Problem.blank_customer }
  if not is_filled_in(invoice.currency) { fail Problem.blank_currency }

  currency = trimmed(invoice.currency)
  if not has_cents(currency) { fail Problem.no_cents(currency) }
  check_exclusions(invoice)
  listed = listed_amounts(invoice.lines)
  spreads = discounts.stack(invoice.discounts, listed)
  left = left_after(spreads, listed)
  prove left.size == listed.size  // Stated ahead of the loop, this saves the prover a long search.

  var charges = List<Charge>(), document = Document()
  for index, line in invoice.lines {
    invariant document.totals.discount.units
      == listed[..index].sum(amount => amount.units) - left[..index].sum(amount => amount.units)
    invariant document.rows.size == index
    invariant charges.sum(charge => charge.amount.units)
      == left[..index].sum(amount => amount.units)
    invariant 0 <= document.totals.discount.units <= listed[..index].sum(amount => amount.units)
    invariant 0 <= document.totals.net.units <= listed[..index].sum(amount => amount.units)
    invariant 0 <= document.totals.tax.units <= listed[..index].sum(amount => amount.units)
    invariant document.totals.total.units == document.totals.net.units + document.totals.tax.units

    Line { unit_price, quantity, includes_tax, .. } = line
    charge = Charge { unit_price, quantity, rate: rates[index], includes_tax, amount: left[index] }
    charges.push(charge)
    prove listed[..index].sum(amount => amount.units) <= max_amount.units
    document.add(Row { line: index + 1, quantity, figures: charge.for_units(quantity) })
  }

  Bill { date: invoice.date, listed, spreads, charges, document }
}

// A mistyped number would otherwise discount the very line that it was meant to leave out.
fn check_exclusions(invoice: Invoice) {
  claim succeeds == excludes_own_lines(invoice)

  for discount in invoice.discounts {
    for line in discount.excludes {
      if not (1 <= line <= invoice.lines.size) {
        fail Problem.excludes_missing_line(discount.name, line)
      }
    }
  }
}

fn listed_amounts(lines: [Line]) -> List<Amount> {
  claim succeeds == is_within_limit(lines)
  claim if succeeds {
    result.size == lines.size
      and result.sum(amount => amount.units) <= max_amount.units
      and every index, line in lines {
        result[index].units == line.unit_price.units * line.quantity
      }
  }

  var amounts = List<Amount>(), subtotal: Amount = 0
  for line in lines {
    cents = line.unit_price.units.checked_mul(line.quantity) else fail Problem.too_much
    amount = Amount.of(Money.units(cents)) else fail Problem.too_much
    subtotal = Amount.of(subtotal + amount) else fail Problem.too_much
    amounts.push(amount)
  }

  amounts
}
