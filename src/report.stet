// Lays out invoices and credit notes as plain text.
import printf
import unicode
import ./bill { Bill }
import ./books { Taxed }
import ./cash { Cash }
import ./document { Document, Figures }
import ./invoice { CreditNote, Invoice, is_filled_in, is_identified }
import ./money { Money, with_sign, written }
import ./summary
import ./tax { Rounding }

pub fn invoice_text(invoice: Invoice, bill: Bill, taxed: Taxed) -> Text {
  proved require is_identified(invoice)

  var sections: List<Text> = [
    heading(
      "Invoice {invoice.number}",
      "{invoice.customer}, {invoice.date}, in {invoice.currency}",
      taxed.rounding,
    ),
    rows_table(invoice, bill, taxed.document),
  ]
  if not invoice.discounts.is_empty() { sections.push(discounts_table(invoice, bill)) }
  sections.push(rates_table(bill, taxed.document))
  sections.join("\n")
}

pub fn credit_note_text(invoice: Invoice, bill: Bill, note: CreditNote, taxed: Taxed) -> Text {
  proved require is_identified(invoice) and is_filled_in(note.number)

  details =
    "{invoice.customer}, {note.date}, in {invoice.currency}, against invoice {invoice.number}"
  [
    heading("Credit note {note.number}", details, taxed.rounding),
    rows_table(invoice, bill, taxed.document),
    rates_table(bill, taxed.document),
  ].join("\n")
}

pub fn payment_text(payment: Cash) -> Text { cash_table(payment, "To pay") }
pub fn refund_text(refund: Cash) -> Text { cash_table(refund, "To refund") }

fn heading(title: Str, details: Str, rounding: Rounding) -> Text {
  ending = if rounding is :rate { ", tax rounded by rate" } else { "" }
  "=== {printf.replace_control_chars(title)} ===\n"
    + "{printf.replace_control_chars(details)}{ending}\n"
}

fn rows_table(invoice: Invoice, bill: Bill, document: Document) -> Text {
  var cells: List<List<Text>> = [
    ["Line", "Item", "Qty", "Price", "Rate", "Discount", "Net", "Tax", "Total"],
  ]
  for row in document.rows {
    charge = bill.charges[row.line - 1]
    has_tax_inside = charge.includes_tax and charge.rate is not :exempt
    item: List<Text> = [
      "{row.line}",
      invoice.lines[row.line - 1].description,
      row.quantity.with_commas(),
      written(charge.unit_price),
      if has_tax_inside { "incl. {charge.rate.text()}" } else { charge.rate.text() },
    ]
    cells.push(item + figure_cells(row.figures))
  }

  label: List<Text> = ["", "Totals", "", "", ""]
  cells.push(label + figure_cells(document.totals))
  unicode.format_table(cells, [
    :right,
    :left,
    :right,
    :right,
    :right,
    :right,
    :right,
    :right,
    :right,
  ])
}

pub fn figure_cells(figures: Figures) -> List<Text> {
  figures.list().map(figure => written(figure))
}

fn discounts_table(invoice: Invoice, bill: Bill) -> Text {
  var cells: List<List<Text>> = [["Discount", "On", "Off"]]
  for index, discount in invoice.discounts {
    var terms = "{index + 1}. {discount.name}"
    if discount.off is :percent(percent) { terms += ", {money.percent_text(percent)}" }
    if not discount.excludes.is_empty() {
      noun = if discount.excludes.size == 1 { "line" } else { "lines" }
      numbers = discount.excludes.keys().sorted().map(number => "{number}")
      terms += ", not on {noun} {numbers.join(", ")}"
    }

    spread = bill.spreads[index]
    cells.push([terms, written(spread.base), written(spread.amount)])
  }

  unicode.format_table(cells, [:left, :right, :right])
}

fn rates_table(bill: Bill, document: Document) -> Text {
  var cells: List<List<Text>> = [["Rate", "Net", "Tax"]]
  for rate, sum in summary.add_up_by_rate(document, bill.charges) {
    cells.push([rate.text(), written(sum.net), written(sum.tax)])
  }

  unicode.format_table(cells, [:left, :right, :right])
}

fn cash_table(cash: Cash, label: Str) -> Text {
  cells: List<List<Text>> = [
    ["Total", written(cash.total)],
    ["Rounding", with_sign(cash.rounding)],
    [label, written(cash.amount)],
  ]
  unicode.format_table(cells, [:left, :right])
}
