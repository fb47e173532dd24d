// The figures on an invoice or a credit note.
import ./money { Money }

pub data Figures { discount: Money = 0, net: Money = 0, tax: Money = 0, total: Money = 0 }

// Lets a claim say the same thing of each of the four figures.
pub type Column = discount | net | tax | total

pub spec fn cents(figures: Figures, column: Column) -> Int {
  match column {
    :discount => figures.discount.units
    :net => figures.net.units
    :tax => figures.tax.units
    :total => figures.total.units
  }
}

pub fn Figures.plus(self, other: Figures) -> Figures {
  Figures {
    discount: @discount + other.discount,
    net: @net + other.net,
    tax: @tax + other.tax,
    total: @total + other.total,
  }
}

pub fn Figures.minus(self, other: Figures) -> Figures {
  Figures {
    discount: @discount - other.discount,
    net: @net - other.net,
    tax: @tax - other.tax,
    total: @total - other.total,
  }
}

// The figures in the order that they're printed.
pub fn Figures.list(self) -> List<Money> { [@discount, @net, @tax, @total] }

pub fn add_up(rows: [Figures]) -> Figures {
  var sum = Figures {}
  for figures in rows { sum = sum.plus(figures) }
  sum
}

// Some units of one of the invoice's lines. `line` is its number, which starts at 1.
// `earlier` is how many of its units were credited before this row.
pub data Row { line: Int, quantity: Int, earlier: Int = 0, figures: Figures }

pub type Document { pub readonly rows: List<Row> = [], pub readonly totals: Figures = Figures {} }
  // The rows add up to the totals, both down and across.
  claim @totals.discount.units == @rows.sum(row => row.figures.discount.units)
  claim @totals.net.units == @rows.sum(row => row.figures.net.units)
  claim @totals.tax.units == @rows.sum(row => row.figures.tax.units)
  claim @totals.total.units == @rows.sum(row => row.figures.total.units)
  claim every row in @rows { row.figures.net + row.figures.tax == row.figures.total }

pub spec fn column_sum(rows: [Row], column: Column) -> Int {
  rows.sum(row => cents(row.figures, column))
}

pub proof fn totals_are_column_sums(document: Document) {
  claim every column: Column {
    cents(document.totals, column) == column_sum(document.rows, column)
  }
}

pub fn Document.new() -> Document { Document {} }

pub fn Document.add(edit self, row: Row) {
  proved require row.figures.net + row.figures.tax == row.figures.total

  @totals = @totals.plus(row.figures)
  @rows.push(row)
}

test "the totals follow the rows" {
  var document = Document()
  row = Row { line: 1, quantity: 1, figures: Figures { discount: 1, net: 5, tax: 0.5, total: 5.5 } }
  document.add(row)
  document.add(row)
  expect document.totals == Figures { discount: 2, net: 10, tax: 1, total: 11 }
  expect document.totals.minus(row.figures) == row.figures
}
