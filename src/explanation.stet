// Lays out the account of a document's differences, with the working behind each step.
import unicode
import ./account { Account, Move, Step, Trail, ends_at }
import ./bill { Bill, Charge }
import ./books { Taxed }
import ./comparison { Comparison }
import ./discounts { left_after }
import ./document { Figures, Row, add_up }
import ./groups { Group }
import ./invoice { Invoice }
import ./money { Amount, Money, fraction, hundred_percent, percent_text, written }
import ./report { figure_cells }
import ./tax { Rounding }

// What the reasons for an invoice's differences, and its credit notes', are drawn from.
pub data Explainer { invoice: read Invoice, bill: read Bill, compared: Comparison }

pub fn Explainer.text(self, taxed: Taxed, account: Account) -> Text {
  proved require ends_at(account, taxed.document)

  var cells = List<List<Text>>()
  for index, trail in account.rows {
    row = taxed.document.rows[index]
    cells.append(@trail_cells("Line {row.line}", trail, move => @row_reason(taxed, row, move)))
  }

  cells.append(@trail_cells("Totals", account.totals, move => @totals_reason(account, move)))
  if cells.is_empty() { return "Every figure is the same as the old one.\n" }

  cells.insert(0, ["Where the pennies went", "Discount", "Net", "Tax", "Total", "Why"])
  unicode.format_table(cells, [:left, :right, :right, :right, :right, :left]) + old_gaps(account)
}

fn Explainer.trail_cells(
  self,
  name: Str,
  trail: Trail,
  reason: fn(Move) -> Text,
) -> List<List<Text>> {
  if trail.moves.is_empty() { return [] }

  var cells: List<List<Text>> = [labeled("{name}, old", figure_cells(trail.start))]
  for move in trail.moves {
    changes = move.change.list().map(change => signed(change))
    cells.push(labeled("  {@step_name(move.step)}", changes + [reason(move)]))
  }

  cells.push(labeled("{name}, corrected", figure_cells(trail.end)))
  cells
}

fn labeled(label: Str, cells: [Text]) -> List<Text> { [Text(label)] + cells }

fn signed(change: Money) -> Text {
  if change == 0 { "" } else { money.with_sign(change) }
}

// Says where the old lines didn't add up to the old totals.
fn old_gaps(account: Account) -> Text {
  sums = add_up(account.rows.map(trail => trail.start)).list()
  totals = account.totals.start.list()
  var text = ""
  for index, name in ["discounts", "net amounts", "taxes", "totals"] {
    if sums[index] == totals[index] { continue }
    text.add(
      "The old lines' {name} came to {written(sums[index])}, not {written(totals[index])}.\n"
    )
  }

  if text.is_empty() { text } else { "\n{text}" }
}

fn Explainer.step_name(self, step: Step) -> Text {
  match step {
    :discount(index) => "Discount {index + 1}, {@invoice.discounts[index].name}"
    :part_returned => "Part returned"
    :adding_up => "Adding up"
    :tax => "Tax"
    :tax_by_rate => "Tax by rate"
  }
}

fn Explainer.row_reason(self, taxed: Taxed, row: Row, move: Move) -> Text {
  charge = @bill.charges[row.line - 1]
  match move.step {
    :discount(index) => @share_reason(index, row.line)
    :part_returned => part_reason(charge, row)
    :tax => tax_reason(taxed.rounding, charge, row, move.change)
    :tax_by_rate => rate_reason(taxed, charge, row, move.change)
    :adding_up => panic("adding up only moves the totals")
  }
}

fn Explainer.totals_reason(self, account: Account, move: Move) -> Text {
  Move { step, change } = move
  if step is :adding_up { return "the totals are the sum of the rounded lines" }
  if step is :discount(index) and @invoice.discounts[index].off is :percent(percent) {
    spread = @bill.spreads[index]
    old_amount = @compared.old_spreads[index].amount
    if change.discount != 0 and change.discount == spread.amount - old_amount {
      return "{percent_text(percent)} of {written(spread.base)} is "
        + "{exactly(spread.base, percent.units, hundred_percent)}: "
        + "{written(spread.amount)} off, not {written(old_amount)}"
    }
  }

  lines = add_up(account.rows.map(trail => trail.change_at(step)))
  if change == lines { return "follows from the lines" }
  "it shifts the old totals, which are rounded on their own"
}

fn Explainer.share_reason(self, index: Int, line: Int) -> Text {
  spread = @bill.spreads[index]
  share = spread.shares[line - 1]
  old_share = @compared.old_spreads[index].shares[line - 1]
  before = left_after(@bill.spreads[..index], @bill.listed)[line - 1]

  // The older routine may have shared out a stray penny where the corrected lines have nothing
  // left. Each line's part is then nothing.
  (part, whole) = if spread.base == 0 { (0, 1) } else { (before.units, spread.base.units) }
  "its share of {written(spread.amount)} is "
    + share_working(spread.amount, part, whole, share, old_share)
}

fn part_reason(charge: Charge, row: Row) -> Text {
  units = row.earlier + row.quantity
  "{units}/{charge.quantity} of {written(charge.amount)} is "
    + fraction_working(charge.amount, units, charge.quantity)
    + less_clause(credited_by_line(charge, row).map(figures => charge.amount_in(figures)))
}

fn tax_reason(rounding: Rounding, charge: Charge, row: Row, change: Figures) -> Text {
  amount = fraction(charge.amount, row.earlier + row.quantity, charge.quantity)
  working = tax_working(charge.group(), amount)
    + less_clause(credited_by_line(charge, row)?.tax, was_credited: rounding is :line)
  if change.net + change.tax == change.total { return working }
  "{working}, and the older routine rounds net, tax and total separately"
}

fn rate_reason(taxed: Taxed, charge: Charge, row: Row, change: Figures) -> Text {
  group = charge.group()
  working = tax_working(group, taxed.so_far[group])
    + less_clause(taxed.earlier.get(group).map(earlier => Money(group.tax_on(earlier))))

  :percent(percent) = group.rate else panic("an exempt line has no tax to move")
  amount = charge.amount_in(row.figures)
  whole = tax.divisor(percent, group.includes_tax)
  "{working}; its own tax is "
    + share_working(amount, percent.units, whole, row.figures.tax, row.figures.tax - change.tax)
}

fn tax_working(group: Group, amount: Amount) -> Text {
  :percent(percent) = group.rate else panic("neither routine taxes an exempt line")
  relation = if group.includes_tax { "included in" } else { "of" }
  "{percent_text(percent)} {relation} {written(amount)} is "
    + fraction_working(amount, percent.units, tax.divisor(percent, group.includes_tax))
}

// What the earlier credits for a row's line come to by line, or none if there weren't any.
fn credited_by_line(charge: Charge, row: Row) -> Figures? {
  if row.earlier == 0 { none } else { charge.for_units(row.earlier) }
}

// Ends a working with what comes off for earlier credits, if there were any. By rate, a by-line tax
// isn't what was really credited.
fn less_clause(earlier: Money?, was_credited: Bool = true) -> Text {
  amount = earlier else return ""
  ending = if was_credited { "credited before" } else { "that would have been credited by line" }
  ", less {written(amount)} {ending}"
}

// Writes a fraction of an amount, the share that it became, and the one that it had before.
fn share_working(amount: Amount, part: Int, whole: Int, share: Money, before: Money) -> Text {
  rounded_down = amount.mul_div(part, whole, :floor)
  spare = if share == rounded_down { "no spare cent" } else { "a spare cent" }
  "{exactly(amount, part, whole)}: {written(share)} with {spare}, not {written(before)}"
}

// Writes a fraction of an amount, and what it's rounded to if it isn't whole cents.
fn fraction_working(amount: Amount, part: Int, whole: Int) -> Text {
  exact = exactly(amount, part, whole)
  rounded = written(fraction(amount, part, whole))
  if exact == rounded { exact } else { "{exact}: {rounded}" }
}

type Fine = Decimal(4)

// Writes a fraction of an amount to four places at most, with dots if there are more.
fn exactly(amount: Amount, part: Int, whole: Int) -> Text {
  require 0 <= part <= whole and whole > 0

  fine = Fine.units(amount.units * 100)
  low = fine.mul_div(part, whole, :floor) else never
  text = low.text().with_commas()
  if fine.mul_div(part, whole, :ceiling) != low { return "{text}..." }
  text.trim_suffix("0").trim_suffix("0")
}

expect exactly(10, 1, 3) == "3.3333..." and exactly(0.25, 1, 2) == "0.125"
expect fraction_working(2000, 1, 2) == "1,000.00" and fraction_working(0.25, 1, 2) == "0.125: 0.13"
