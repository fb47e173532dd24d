// Puts together all that's printed for an invoice and its credit notes.
import ./bill { Bill }
import ./books { Books, has_sound_totals }
import ./cash { Settlement }
import ./comparison { compare }
import ./credits { are_valid }
import ./explanation { Explainer }
import ./invoice { Invoice, is_identified }
import ./report

// A printed document has these parts, in this order, with a blank line between them.
fn document_text(figures: Text, cash_table: Text?, account: Text?) -> Text {
  var parts: List<Str> = [figures]
  if cash_table is some(part) { parts.push(part) }
  if account is some(part) { parts.push(part) }
  parts.join("\n")
}

pub fn text(invoice: Invoice, bill: Bill, books: Books, documents_only: Bool) -> Text {
  proved require is_identified(invoice) and has_sound_totals(books)
  proved require bill.date == invoice.date and are_valid(invoice.credit_notes, bill)

  // Each document is laid out with its own figures.
  claim before report.invoice_text(shown, _, taxed) {
    identical(shown, invoice) and identical(taxed, books.invoice)
  }

  claim before report.credit_note_text(shown, _, _, taxed) {
    identical(shown, invoice)
      and identical(taxed, books.credit_notes[report.credit_note_text.calls.size])
  }

  // Credit notes are printed in date order, and none is dated before its invoice.
  claim before report.credit_note_text(_, _, note, _) {
    invoice.date <= note.date
      and every report.credit_note_text(_, _, earlier, _) returned _ { earlier.date <= note.date }
  }

  // Each document has a table of its own cash if the invoice asks for that, and otherwise none has.
  claim if succeeds {
    report.payment_text.calls.size == (if invoice.cash_rounding { 1 } else { 0 })
      and report.refund_text.calls.size
        == (if invoice.cash_rounding { invoice.credit_notes.size } else { 0 })
  }

  claim before cash.settle(given) { identical(given, books) }
  claim before report.payment_text(payment) {
    last cash.settle returned settled and payment == settled.payment
  }

  claim before report.refund_text(refund) {
    last cash.settle returned settled and refund == settled.refunds[report.refund_text.calls.size]
  }

  settlement: Settlement? = if invoice.cash_rounding { cash.settle(books) } else { none }
  explainer: Explainer? = if documents_only {
    none
  } else {
    Explainer { invoice, bill, compared: compare(invoice, bill, books) }
  }

  var documents = List<Text>()
  documents.push(
    document_text(
      report.invoice_text(invoice, bill, books.invoice),
      settlement.map(each => report.payment_text(each.payment)),
      explainer.map(each => each.text(books.invoice, each.compared.invoice)),
    )
  )

  for at, note in invoice.credit_notes {
    invariant report.refund_text.calls.size == (if invoice.cash_rounding { at } else { 0 })
    invariant every report.credit_note_text(_, _, earlier, _) returned _ {
      at > 0 and earlier.date <= invoice.credit_notes[at - 1].date
    }

    documents.push(
      document_text(
        report.credit_note_text(invoice, bill, note, books.credit_notes[at]),
        settlement.map(each => report.refund_text(each.refunds[at])),
        explainer.map(each => each.text(books.credit_notes[at], each.compared.credit_notes[at])),
      )
    )
  }

  documents.join("\n")
}
