// The way in to the older Python module, legacy/billing.py. legacy.py answers the port.
import glue
import time
import ./document { Figures }
import ./invoice { Invoice }
import ./money { Amount, Money, Percent }
import ./tax { Rate }

pub data UnknownRate { message: Text }

// The figures on an invoice or a credit note. Unlike a Document's, they needn't add up.
pub data Priced { rows: List<Figures>, totals: Figures }

pub data OldBooks { invoice: Priced, credit_notes: List<Priced> }

pub data OldSpread { amount: Money, shares: List<Money> }

// An invoice that Python keeps, so that it can be priced many times but is only passed once.
pub foreign type OldInvoice

pub port Legacy {
  // Returns the rate as a fraction, or none for a line that's exempt.
  tax_rate(country: Str, category: Str, date: time.Date) readonly -> F64? fails UnknownRate

  OldInvoice.new(invoice: Invoice) readonly -> OldInvoice fails glue.LibraryError

  // Returns the figures from the older routine's own, untouched run.
  OldInvoice.price(self) readonly -> OldBooks fails glue.LibraryError

  // Returns what the older routine, left to itself, gives for the discount at this index.
  OldInvoice.spread(self, index: Int) readonly -> OldSpread fails glue.LibraryError

  // Like `price`, taking over after the first few discounts, which gave `given` and left `left`.
  // The later ones aren't spread again, and keep their old amounts and shares.
  OldInvoice.price_after(self, given: [Amount], left: [Amount]) readonly -> OldBooks
    fails glue.LibraryError

  // Like the `credit_notes` of `price`, taking over once their items' amounts are known.
  OldInvoice.price_credits(self, amounts: [List<Money>]) readonly -> List<Priced>
    fails glue.LibraryError
}

pub data NoRate { line: Int, reason: Text }

// Looks up each line's rate, as it was on the invoice's date.
pub fn tax_rates(invoice: Invoice) -> List<Rate> {
  claim before Legacy.tax_rate(country, category, date) {
    country == invoice.country
      and category == invoice.lines[Legacy.tax_rate.calls.size].category
      and date == invoice.date
  }

  claim if succeeds {
    result.size == invoice.lines.size and Legacy.tax_rate.calls.size == result.size
  }

  var rates = List<Rate>()
  for index, line in invoice.lines {
    found = Legacy.tax_rate(invoice.country, line.category, invoice.date) catch e {
      fail NoRate { line: index + 1, reason: e.message }
    }

    rates.push(exact_rate(found) else fail NoRate {
      line: index + 1,
      reason: "its tax rate isn't from 0% to 100% with at most four decimal places",
    })
  }

  rates
}

type Fraction = Decimal(6)

// Takes a float for the digits that it prints as, so 0.077 is exactly 7.7%. It never rounds one.
fn exact_rate(found: F64?) -> Rate? {
  float = found else return :exempt
  fraction = try Fraction.from_float(float, :floor)
  if Fraction.from_float(float, :ceiling) != fraction or not (0 <= fraction <= 1) { return none }

  // Both count millionths.
  :percent(Percent.units(fraction.units))
}
