// Finds which step causes each difference from the older routine. It has that routine price the
// invoice again and again, with one more step done the new way each time. What changes between two
// runs is that step's doing, even if it shows up later, as when a penny of discount moves the tax.
import ./account { Account, Stage, ends_at, starts_at }
import ./bill { Bill }
import ./books { Books }
import ./discounts { Spread }
import ./invoice { Invoice }
import ./legacy { Legacy, OldInvoice, OldSpread }

pub data Comparison {
  // What the older routine really gave for each discount.
  old_spreads: List<OldSpread>,
  invoice: Account,
  credit_notes: List<Account>,
}

// What each document came to in each run that had a step done the new way.
data Stages { invoice: List<Stage>, credit_notes: List<List<Stage>> }

// Says that each stage for a discount is for one that the routines disagree on.
spec fn only_differences(stages: [Stage], old_spreads: [OldSpread], spreads: [Spread]) -> Bool {
  every stage in stages {
    if stage.step is :discount(index) {
      0 <= index < old_spreads.size <= spreads.size
        and old_spreads[index]
          != OldSpread { amount: spreads[index].amount, shares: spreads[index].shares }
    }
  }
}

spec fn Stages.are_differences(self, old_spreads: [OldSpread], spreads: [Spread]) -> Bool {
  only_differences(@invoice, old_spreads, spreads)
    and every note in @credit_notes { only_differences(note, old_spreads, spreads) }
}

pub fn compare(invoice: Invoice, bill: Bill, books: Books) -> Comparison {
  // Each account starts at what the older routine, left to itself, gave for that document.
  claim before OldInvoice.new(asked) { identical(asked, invoice) }
  claim if succeeds {
    last OldInvoice.price returned priced
      and priced.credit_notes.size >= books.credit_notes.size
      and starts_at(result.invoice, priced.invoice)
      and every at, each in result.credit_notes { starts_at(each, priced.credit_notes[at]) }
  }

  // Every document has an account, which ends at its own corrected figures.
  claim if succeeds {
    ends_at(result.invoice, books.invoice.document)
      and result.credit_notes.size == books.credit_notes.size
      and every at, note in books.credit_notes { ends_at(result.credit_notes[at], note.document) }
  }

  // No account lists a discount whose amount and shares are the same in both routines.
  claim if succeeds {
    result.old_spreads.size == bill.spreads.size and every index, spread in bill.spreads {
      if result.old_spreads[index].amount == spread.amount
          and result.old_spreads[index].shares == spread.shares {
        not result.invoice.lists(:discount(index))
          and every each in result.credit_notes { not each.lists(:discount(index)) }
      }
    }
  }

  notes = books.credit_notes
  old_invoice = OldInvoice.new(invoice)
  original = old_invoice.price()

  var stages = Stages { invoice: [], credit_notes: List.filled(notes.size, List<Stage>()) }
  var old_spreads = List<OldSpread>()
  for index, spread in bill.spreads {
    old_spreads.push(old_invoice.spread(index))

    // Where the routines agree on a discount, another run would only repeat the last one.
    if old_spreads[index] == OldSpread { amount: spread.amount, shares: spread.shares } { continue }

    given = bill.spreads[..index + 1].map(each => each.amount)
    run = old_invoice.price_after(given, spread.left)
    stages.invoice.push(Stage { step: :discount(index), priced: run.invoice })
    for at, priced in run.credit_notes {
      stages.credit_notes[at].push(Stage { step: :discount(index), priced })
    }
  }

  amounts = notes.map(note => {
    note.by_line.rows.map(row => bill.charges[row.line - 1].amount_in(row.figures))
  })

  for at, priced in old_invoice.price_credits(amounts) {
    invariant stages.are_differences(old_spreads, bill.spreads)

    stages.credit_notes[at].push(Stage { step: :part_returned, priced })
  }

  Comparison {
    old_spreads,
    invoice: Account(original.invoice, stages.invoice, books.invoice),
    credit_notes: List.filled_by(
      notes.size,
      at => Account(original.credit_notes[at], stages.credit_notes[at], notes[at]),
    ),
  }
}
