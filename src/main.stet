// penny FILE...
//
// Reads invoices from JSON files, and prints them and their credit notes corrected.
import cli
import io
import json
import system
import ./bill { Bill }
import ./credits
import ./discounts
import ./invoice { Invoice }
import ./legacy
import ./money { max_amount, written }
import ./report

// Corrects invoices, and traces each penny of difference from the older routine.
data Options { files: Files }

type Files = List<cli.File> where it.size > 0

Options is cli.Cli { files as "FILE" }

data Refusal { message: Text }

fn corrected(source: [u8]) -> Text {
  invoice = json.decode_strict<Invoice>(source)
  bill = Bill(invoice, legacy.tax_rates(invoice))
  notes = credits.issue(bill, invoice.credit_notes)

  var sections: List<Text> = [report.invoice_text(invoice, bill)]
  for index, note in invoice.credit_notes {
    sections.push(report.credit_note_text(invoice, bill, note, notes[index]))
  }

  sections.join("\n")
}

fn correct_file(file: cli.File) -> Text {
  corrected(io.read(file.path())) catch e {
    message: Text = match e {
      io.Error(error) => "{error.reason}"
      json.Error(error) => "{error}"
      legacy.NoRate(missing) => "invoice line {missing.line}: {missing.reason}"
      bill.Problem(:too_much) => "the prices come to more than {written(max_amount)}"
      bill.Problem(:excludes_missing_line(name, line)) =>
        "the discount \"{name}\" excludes line {line}, which isn't on the invoice"
      credits.Problem(:missing_line(note, line)) =>
        "credit note {note} credits line {line}, which isn't on the invoice"
      credits.Problem(:too_many(note, line, left)) =>
        "credit note {note} credits more of line {line} than the {left} left"
      credits.Problem(:repeated(note)) => "credit note {note} is listed twice"
      discounts.TooLarge(discount) =>
        "the discount \"{discount.name}\" is {written(discount.amount)}, "
          + "but its lines have only {written(discount.base)} left"
    }

    fail Refusal { message }
  }
}

fn main() -> u8 {
  options = cli.read<Options>("penny") catch e { return cli.report(e) }
  var exit_code: u8 = 0, separator = ""
  for file in options.files {
    text = correct_file(file) catch refusal {
      exit_code = io.report(1, "penny: {file}: {system.unquoted_line(refusal.message)}")
      continue
    }

    io.write_stdout(separator + text) catch e { return io.report(3, "penny: output was lost: {e}") }
    separator = "\n"
  }

  exit_code
}
