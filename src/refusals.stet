// The wording of every reason for refusing a file.
import glue
import io
import json
import ./bill
import ./credits
import ./discounts
import ./legacy
import ./money { max_amount, written }

pub data Refusal { message: Text }

// An invoice with this number was printed from another file, earlier in the run.
pub data AlreadyGiven { number: Text, file: Text }

// Does the work on a file, and turns whatever it fails with into a Refusal.
pub fn worded<T>(
  work: fn() -> T fails io.Error | json.Error | AlreadyGiven | legacy.NoRate | glue.LibraryError | bill.Problem | credits.Problem | discounts.TooLarge,
) -> T {
  work() catch e {
    message: Text = match e {
      io.Error(error) => "{error.reason}"
      json.Error(error) => "{error}"
      AlreadyGiven(given) => "invoice {given.number} was already given in {given.file}"
      legacy.NoRate(missing) => "invoice line {missing.line}: {missing.reason}"
      glue.LibraryError(error) => "the older routine failed: {error}"
      bill.Problem(:blank_number) => "the invoice number is blank"
      bill.Problem(:blank_customer) => "the customer is blank"
      bill.Problem(:blank_currency) => "the currency is blank"
      bill.Problem(:no_cents(currency)) => "the currency {currency} doesn't have two decimal places"
      bill.Problem(:too_much) => "the prices come to more than {written(max_amount)}"
      bill.Problem(:excludes_missing_line(name, line)) =>
        "the discount \"{name}\" excludes line {line}, which isn't on the invoice"
      credits.Problem(:missing_line(note, line)) =>
        "credit note {note} credits line {line}, which isn't on the invoice"
      credits.Problem(:too_many(note, line, left)) =>
        "credit note {note} credits more of line {line} than the {left} left"
      credits.Problem(:blank_number) => "a credit note's number is blank"
      credits.Problem(:repeated(note)) => "credit note {note} is listed twice"
      credits.Problem(:before_invoice(note)) => "credit note {note} is dated before its invoice"
      credits.Problem(:out_of_order(note, ahead)) =>
        "credit note {note} is dated before {ahead}, which is listed ahead of it"
      discounts.TooLarge(discount) =>
        "the discount \"{discount.name}\" is {written(discount.amount)}, "
          + "but its lines have only {written(discount.base)} left"
    }

    fail Refusal { message }
  }
}
