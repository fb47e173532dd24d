// An invoice as the accounts team writes it, before anything is worked out.
import json { Json }
import time
import ./discounts { Discount }
import ./money { Amount }
import ./tax { Rounding }

pub type Quantity = Int where it >= 1

// Python's dates start at the year 1, and passing it an earlier one would end the program.
pub type Date = time.Date where it.year >= 1, "can't be before the year 1"

pub type Lines = List<Line> where it.size > 0, "an invoice needs a line"

pub data Line {
  description: Text,
  category: Text,  // which of the country's tax rates applies
  unit_price: Amount,
  quantity: Quantity = 1,
  includes_tax: Bool = false,
}

// Some units of a line, by its number, which starts at 1.
pub data Item { line: Int, quantity: Quantity }

pub type Items = List<Item> where it.size > 0, "a credit note needs an item"

pub data CreditNote { number: Text, date: Date, items: Items }

pub data Invoice {
  number: Text,
  customer: Text,
  date: Date,
  country: Text,
  currency: Text,
  tax_rounding: Rounding? = none,  // if there's none, the command line decides
  cash_rounding: Bool = false,
  lines: Lines,
  discounts: List<Discount> = [],
  credit_notes: List<CreditNote> = [],
}

Invoice is Json { null_is_none = false }

pub fn Invoice.from_json(source: [u8]) -> Invoice { json.decode_strict<Invoice>(source) }

// Only these count. std's `trim` and `is_blank` know more.
const white_space = ascii_set(" \t\r\n")

pub fn trimmed(field: Str) -> Str { field.trim_chars(white_space) }

pub fn is_filled_in(field: Str) -> Bool {
  claim result == field.bytes.any(byte => byte is not ' ' | '\t' | '\r' | '\n')

  field.bytes.any(byte => not white_space.has(byte))
}

pub spec fn is_identified(invoice: Invoice) -> Bool {
  is_filled_in(invoice.number) and is_filled_in(invoice.customer) and is_filled_in(invoice.currency)
}
