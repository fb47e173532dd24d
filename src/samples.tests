// Builds invoices for the other modules' tests, and helps them read what's printed.
import time
import ./discounts { Discount, Off }
import ./invoice { CreditNote, Invoice, Item, Line, Quantity }
import ./money { Amount }

pub fn line(
  unit_price: Amount,
  quantity: Quantity = 1,
  category: Str = "standard",
  includes_tax: Bool = false,
) -> Line {
  Line { description: "Item", category, unit_price, quantity, includes_tax }
}

pub fn offer(off: Off, excludes: [Int] = []) -> Discount {
  Discount { name: "Offer", off, excludes: Set.of(excludes) }
}

// Each note is a list of line numbers and quantities.
pub fn notes_of(notes: [List<(Int, Quantity)>]) -> List<CreditNote> {
  List.filled_by(notes.size, index => CreditNote {
    number: "CN-{index + 1}",
    date: time.Date.of(2026, 4, 1) else panic("that's a date"),
    items: notes[index].map(((number, quantity)) => Item { line: number, quantity }),
  })
}

// In Great Britain on this date, "standard" is 20%, "reduced" is 5% and "zero" is 0%.
pub fn invoice_of(lines: [Line], discounts: [Discount] = []) -> Invoice {
  Invoice {
    number: "INV-1",
    customer: "Ann",
    date: time.Date.of(2026, 3, 2) else panic("that's a date"),
    country: "GB",
    currency: "GBP",
    lines,
    discounts,
  }
}

// Once a lost penny takes an old line below zero, each discount here multiplies the error.
pub fn runaway() -> Invoice {
  prices: List<Amount> = [
    0.01, 0.01, 0.01, 0.02, 0.03, 0.07, 0.43, 18.07, 32_634.43, 106_500_569_508.07,
  ]
  sizes: List<Amount> = [0.01, 0.02] + prices[3..]
  numbers = List.filled_by(prices.size, index => index + 1)
  offers = List.filled_by(sizes.size, index => {
    offer(:amount(sizes[index]), numbers.filter(number => not (1 <= number - index <= 2)))
  })

  invoice_of(prices.map(price => line(price)), offers)
}

// Trims each line and shortens each run of spaces to one, so that columns' widths don't matter.
pub fn squeezed(text: Str) -> Text {
  text.lines().map(each => each.words().list().join(" ")).join("\n")
}
