// penny [--documents-only] [--tax-by-rate] FILE...
//
// Reads invoices from JSON files, and prints them and their credit notes corrected, each
// with an account of how it differs from the older routine's figures.
import cli
import io
import system
import ./bill { Bill }
import ./books { Books, totals_are_sound }
import ./invoice { Invoice }
import ./legacy
import ./printout
import ./refusals { AlreadyGiven }
import ./tax { Rounding }

// Corrects invoices, and traces each penny of difference from the older routine.
data Options {
  files: Files,
  documents_only: Bool,  // leave out the account of the differences
  tax_by_rate: Bool,     // round tax once for each rate, unless the file has a tax_rounding
}

type Files = List<cli.File> where it.size > 0

Options is cli.Cli { files as "FILE" }

// All that's printed for a file, and the number of its invoice.
data Corrected { number: Text, text: Text }

// An invoice's credit notes are kept within what it charged one file at a time. That only holds for
// a whole run if no invoice number is printed twice.
claim before print(next, _) {
  every print(earlier, _) returned _ { earlier.number != next.number }
}

claim never uses Stdout except [print, cli.read, cli.report]

// `default_rounding` is for an invoice that doesn't choose its own.
fn corrected(invoice: Invoice, documents_only: Bool, default_rounding: Rounding) -> Corrected {
  claim if succeeds {
    result.number == invoice.number and last printout.text returned text and result.text == text
  }

  // What's laid out is this invoice's own figures, rounded as the file says if it says at all.
  claim before printout.text(shown, _, given, _) {
    chosen = invoice.tax_rounding else default_rounding
    identical(shown, invoice)
      and given.invoice.rounding == chosen
      and given.credit_notes.all(note => note.rounding == chosen)
      and last Books.new returned books
      and identical(given, books)
  }

  rounding = invoice.tax_rounding else default_rounding
  bill = Bill(invoice, legacy.tax_rates(invoice))
  books = Books(bill, invoice.credit_notes, rounding)
  proof totals_are_sound(bill, invoice.credit_notes, rounding)
  Corrected { number: invoice.number, text: printout.text(invoice, bill, books, documents_only) }
}

// `given_in` has the file that each invoice number was printed from, earlier in this run.
fn correct_file(file: cli.File, options: Options, given_in: Map<Text, Text>) -> Corrected {
  invoice = Invoice.from_json(io.read(file.path()))
  if given_in.get(invoice.number) is some(earlier) {
    fail AlreadyGiven { number: invoice.number, file: earlier }
  }

  corrected(invoice, options.documents_only, if options.tax_by_rate { :rate } else { :line })
}

fn print(next: Corrected, separator: Str) { io.write_stdout(separator + next.text) }

fn main() -> u8 {
  options = cli.read<Options>("penny") catch e { return cli.report(e) }
  var exit_code: u8 = 0, separator = "", given_in = Map<Text, Text>()
  for file in options.files {
    invariant every print(earlier, _) returned _ { given_in.has(earlier.number) }

    next = refusals.worded(() => correct_file(file, options, given_in)) catch refusal {
      exit_code = io.report(1, "penny: {file}: {system.unquoted_line(refusal.message)}")
      continue
    }

    print(next, separator) catch e { return io.report(3, "penny: output was lost: {e}") }
    given_in[next.number] = file.text()
    separator = "\n"
  }

  exit_code
}
