// penny [--documents-only] [--tax-by-rate] FILE...
//
// Reads invoices from JSON files, and prints them and their credit notes corrected, each
// with an account of how it differs from the older routine's figures.
import cli
import io
import system
import ./bill { Bill }
import ./books { Books, totals_are_sound }
import ./cash
import ./comparison
import ./explanation { Explainer }
import ./invoice { Invoice }
import ./legacy
import ./refusals { AlreadyGiven }
import ./report
import ./tax { Rounding }

// Corrects invoices, and traces each penny of difference from the older routine.
data Options {
  files: Files,
  documents_only: Bool,  // leave out the account of the differences
  tax_by_rate: Bool,     // round tax once for each rate, unless the file has a tax_rounding
}

type Files = List<cli.File> where it.size > 0

Options is cli.Cli { files as "FILE" }

// All that's printed for a file, and the number of its invoice.
data Corrected { number: Text, text: Text }

// An invoice's credit notes are kept within what it charged one file at a time. That only holds for
// a whole run if no invoice number is printed twice.
claim before print(next, _) {
  every print(earlier, _) returned _ { earlier.number != next.number }
}

claim never uses Stdout except [print, cli.read, cli.report]

// `rounding` is for an invoice that doesn't choose its own.
fn corrected(invoice: Invoice, documents_only: Bool, rounding: Rounding) -> Corrected {
  claim if succeeds {
    every report.invoice_text(shown, _, _) returned _ { shown.number == result.number }
  }

  // Credit notes are printed in date order, and none is dated before its invoice.
  claim before report.credit_note_text(shown, _, note, _) {
    shown.date <= note.date
      and every report.credit_note_text(_, _, earlier, _) returned _ { earlier.date <= note.date }
  }

  // Each document is laid out with its own figures, rounded as the file says if it says at all.
  claim before report.invoice_text(shown, _, taxed) {
    taxed.rounding == (shown.tax_rounding else rounding)
      and last Books.new returned books
      and identical(taxed, books.invoice)
  }

  claim before report.credit_note_text(shown, _, _, taxed) {
    taxed.rounding == (shown.tax_rounding else rounding)
      and last Books.new returned books
      and identical(taxed, books.credit_notes[report.credit_note_text.calls.size])
  }

  // Each document has a table of its own cash if the invoice asks for that, and otherwise none has.
  claim if succeeds {
    every report.invoice_text(shown, _, _) returned _ {
      report.payment_text.calls.size == (if shown.cash_rounding { 1 } else { 0 })
        and report.refund_text.calls.size
          == (if shown.cash_rounding { shown.credit_notes.size } else { 0 })
    }
  }

  claim before cash.settle(given) { last Books.new returned books and identical(given, books) }
  claim before report.payment_text(payment) {
    last cash.settle returned settled and payment == settled.payment
  }

  claim before report.refund_text(refund) {
    last cash.settle returned settled and refund == settled.refunds[report.refund_text.calls.size]
  }

  bill = Bill(invoice, legacy.tax_rates(invoice))
  books = Books(bill, invoice.credit_notes, invoice.tax_rounding else rounding)

  var texts: List<Text> = [report.invoice_text(invoice, bill, books.invoice)]
  for index, note in invoice.credit_notes {
    texts.push(report.credit_note_text(invoice, bill, note, books.credit_notes[index]))
  }

  if invoice.cash_rounding {
    proof totals_are_sound(bill, invoice.credit_notes, invoice.tax_rounding else rounding)
    settled = cash.settle(books)
    texts[0].add("\n{report.payment_text(settled.payment)}")
    for index, refund in settled.refunds {
      invariant report.refund_text.calls.size == index

      texts[index + 1].add("\n{report.refund_text(refund)}")
    }
  }

  if not documents_only {
    compared = comparison.compare(invoice, bill, books)
    explainer = Explainer { invoice, bill, compared }
    texts[0].add("\n{explainer.text(books.invoice, compared.invoice)}")
    for index, note in books.credit_notes {
      texts[index + 1].add("\n{explainer.text(note, compared.credit_notes[index])}")
    }
  }

  Corrected { number: invoice.number, text: texts.join("\n") }
}

// `given_in` has the file that each invoice number was printed from, earlier in this run.
fn correct_file(file: cli.File, options: Options, given_in: Map<Text, Text>) -> Corrected {
  invoice = Invoice.from_json(io.read(file.path()))
  if given_in.get(invoice.number) is some(earlier) {
    fail AlreadyGiven { number: invoice.number, file: earlier }
  }

  corrected(invoice, options.documents_only, if options.tax_by_rate { :rate } else { :line })
}

fn print(next: Corrected, separator: Str) { io.write_stdout(separator + next.text) }

fn main() -> u8 {
  options = cli.read<Options>("penny") catch e { return cli.report(e) }
  var exit_code: u8 = 0, separator = "", given_in = Map<Text, Text>()
  for file in options.files {
    invariant every print(earlier, _) returned _ { given_in.has(earlier.number) }

    next = refusals.worded(() => correct_file(file, options, given_in)) catch refusal {
      exit_code = io.report(1, "penny: {file}: {system.unquoted_line(refusal.message)}")
      continue
    }

    print(next, separator) catch e { return io.report(3, "penny: output was lost: {e}") }
    given_in[next.number] = file.text()
    separator = "\n"
  }

  exit_code
}
