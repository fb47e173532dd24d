// These tests run the real main, and the real Python module, on a simulated machine. Shared
// helpers come first. The tests then go from whole runs to one kind of rule at a time.
import json
import time
import server/scenarios { CommandResult, run_command, start_command, write_file }
import ./invoice { CreditNote, Item, Line }
import ./samples { invoice_of, line, offer, runaway, squeezed }

// ---- Helpers that run the command ----

const bookshop: Str = embed "../examples/bookshop.json"
const bookshop_output: Str = embed "../examples/bookshop.txt"
const voucher: Str = embed "../examples/voucher.json"
const readme: Str = embed "../README.md"

// Each folder has invoices, and what the owner says that each run on them prints.
const run_files: [(Str, Str)] = embed "../test/runs/"

fn with_tool(scene: fn()) {
  scenarios.run(main, autostart: false, files: [("bookshop.json", bookshop)], scene)
}

// What's printed for one file. This needs no machine, and passes on a failure as it is.
fn output_for(source: [u8], documents_only: Bool) -> Text {
  corrected(Invoice.from_json(source), documents_only, :line).text
}

fn file_in(folder: Str, name: Str) -> Text {
  run_files.first_where(file => file.0 == "{folder}/{name}")?.1 else panic("there's no {name}")
}

// Runs the scene among the files of one of those folders.
fn with_folder(folder: Str, scene: fn()) {
  with_tool(() => {
    for (path, text) in run_files {
      if path.strip_prefix("{folder}/") is some(name) { write_file(name, text) }
    }

    scene()
  })
}

// Expects a command to print just what's in the file `output`, and to refuse just these files.
fn expect_run(folder: Str, command: Str, output: Str, refusals: [Str] = []) {
  with_folder(folder, () => {
    expect run_command(command) == CommandResult {
      exit_code: if refusals.is_empty() { 0 } else { 1 },
      stdout: file_in(folder, output),
      stderr: refusals.map(refusal => "penny: {refusal}\n").join(""),
    }
  })
}

// ---- Helpers that build invoices, and write or read their output ----

fn march(day: Int) -> time.Date { time.Date.of(2026, 3, day) else panic("that's a date") }

// A credit note, from that day of March, for some units of the first line.
fn credit(number: Str, day: Int, quantity: Int = 1) -> CreditNote {
  CreditNote { number, date: march(day), items: [Item { line: 1, quantity }] }
}

// An invoice from the 2nd of March, with tax at 19%.
fn german(number: Str, lines: [Line], credit_notes: [CreditNote] = []) -> Invoice {
  Invoice {
    ..invoice_of(lines),
    number,
    customer: "Ash",
    country: "DE",
    currency: "EUR",
    credit_notes,
  }
}

fn lamp() -> Line { Line { ..line(10), description: "Lamp" } }

// Three mugs come to 10.00 after a voucher, so the second to be returned gets a cent more.
fn mugs(notes: [CreditNote]) -> Invoice {
  Invoice { ..german("A1", [line(4, 3)], notes), discounts: [offer(:amount(2))] }
}

fn write_invoice(name: Str, invoice: Invoice) { write_file(name, json.encode(invoice)) }

// An invoice or a credit note for one lamp, as it's printed.
fn lamp_text(title: Str, details: Str) -> Text {
  """
    === {title} ===
    Ash, {details}

    Line  Item    Qty  Price  Rate  Discount    Net   Tax  Total
       1  Lamp      1  10.00   19%      0.00  10.00  1.90  11.90
          Totals                        0.00  10.00  1.90  11.90

    Rate    Net   Tax
    19%   10.00  1.90

    """
}

const no_differences = "\nEvery figure is the same as the old one.\n"

// Reads the output as whoever pays it would, and returns what's credited for each invoice number.
fn credited_in(output: Str) -> Map<Text, Int> {
  var credited = Map<Text, Int>(), against: Text? = none
  for row in output.lines() {
    if row.strip_prefix("=== Invoice ") is some(title) {
      _ = credited.get_or_insert(title.trim_suffix(" ==="), 0)
      against = none
    }

    if row.cut_text("against invoice ").1 is some(number) { against = number }
    if against is some(number) and row.words().list() is ["Totals", _, _, _, total] {
      credited.get_or_insert(number, 0) += total.replace(".", "").to_int() else panic("no total")
    }
  }

  credited
}

// ---- Whole runs ----

test "the example is printed in full" with scenarios {
  with_tool(() => {
    expect run_command("bookshop.json") == CommandResult { stdout: bookshop_output }
  })
}

test "README.md shows its invoice and that invoice's output just as they are" {
  expect readme.contains("```json\n{voucher}```")
  expect readme.contains("```text\n{output_for(voucher.bytes, documents_only: false)}```")
}

table Run                | folder: Str | output: Str   | command: Str {
  first_discount_differs | "stacked"   | "stack.txt"   | "stack.json"
  everything_free        | "stacked"   | "free.txt"    | "free.json"
  discounts_cancel_out   | "stacked"   | "shop.txt"    | "shop.json"
  nothing_left           | "stacked"   | "stray.txt"   | "stray.json none.json"
  returned_in_thirds     | "credits"   | "thirds.txt"  | "thirds.json"
  rate_changed_since     | "credits"   | "change.txt"  | "change.json"
  exempt_includes_no_tax | "fields"    | "stamps.txt"  | "--documents-only stamps.json"
  spare_cent             | "by_rate"   | "small.txt"   | "small.json"
  file_outranks_option   | "by_rate"   | "silent.txt"  | "--documents-only --tax-by-rate silent.json line.json"
  several_groups         | "by_rate"   | "mixed.txt"   | "--documents-only mixed.json"
  credit_notes           | "by_rate"   | "screws.txt"  | "screws.json"
  tax_included           | "by_rate"   | "cafe.txt"    | "--tax-by-rate cafe.json"
  line_listed_twice      | "by_rate"   | "twice.txt"   | "--documents-only twice.json"
  credited_by_line       | "by_rate"   | "rate.txt"    | "rate.json"
  credit_of_nothing      | "by_rate"   | "all.txt"     | "all.json"
  rounded_down           | "cash"      | "lamp.txt"    | "lamp.json"
  each_last_digit        | "cash"      | "nearest.txt" | "--documents-only a.json b.json c.json d.json e.json"
  large_and_tiny         | "cash"      | "widths.txt"  | "--documents-only large.json tiny.json"
  all_returned           | "cash"      | "back.txt"    | "back.json"
  part_returned          | "cash"      | "part.txt"    | "part.json"
  several_refunds        | "cash"      | "mugs.txt"    | "--documents-only mugs.json"
  by_rate_and_line       | "cash"      | "rate.txt"    | "--tax-by-rate rate.json line.json"
}

test "each of the owner's runs is printed in full" with scenarios {
  run = each(Run.all)
  expect_run(run.folder, run.command, run.output)
}

// Germany's standard rate went from 16% back to 19% on 2021-01-01.
test "credit notes return the tax that was charged, though the rate has changed since" {
  source = """
    \{
      "number": "INV-1", "customer": "Ann", "date": "2020-12-31", "country": "DE", "currency": "EUR",
      "lines": [\{ "description": "Lamp", "category": "standard", "quantity": 3, "unit_price": 100 }],
      "credit_notes": [
        \{ "number": "CN-1", "date": "2020-12-31", "items": [\{ "line": 1, "quantity": 1 }] },
        \{ "number": "CN-2", "date": "2021-01-01", "items": [\{ "line": 1, "quantity": 2 }] }
      ]
    }
    """
  printed = output_for(source.bytes, documents_only: false)
  expect squeezed(printed).lines().filter(each => each.contains("%")) == [
    "1 Lamp 3 100.00 16% 0.00 300.00 48.00 348.00",
    "16% 300.00 48.00",
    "1 Lamp 1 100.00 16% 0.00 100.00 16.00 116.00",
    "16% 100.00 16.00",
    "1 Lamp 2 100.00 16% 0.00 200.00 32.00 232.00",
    "16% 200.00 32.00",
  ]
  expect printed.contains("Ann, 2021-01-01, in EUR")
  expect printed.count("Every figure is the same as the old one.") == 3
}

test "an invoice's text can't forge a line or control the terminal" {
  var source: Text = bookshop
  for text in ["INV-1042", "Harbour Books", "GBP", "Desk lamp", "Trade", "Voucher", "CN-7"] {
    source = source.replace(text, `a\n\u001b[2J`)
  }

  printed = output_for(source.bytes, documents_only: false)
  expect not printed.has(27) and printed.lines().size == bookshop_output.lines().size
}

// ---- The command line and exit codes ----

test "a file has to be named" with scenarios {
  with_tool(() => { expect run_command("").exit_code == 2 })
}

test "the documents can be printed without the older routine's figures" with scenarios {
  with_tool(() => {
    printed = run_command("--documents-only bookshop.json").stdout
    expect printed.count("===\n") == 3 and not printed.contains("old")
    expect printed.lines().all(each => bookshop_output.lines().has(each))
  })
}

test "a file that's refused doesn't stop the others" with scenarios {
  with_tool(() => {
    write_file("next.json", bookshop.replace("INV-1042", "INV-1043"))
    expect run_command("bookshop.json absent next.json") == CommandResult {
      exit_code: 1,
      stdout: "{bookshop_output}\n{bookshop_output.replace("INV-1042", "INV-1043")}",
      stderr: "penny: absent: no such file or folder\n",
    }
  })
}

test "output that's lost has its own exit code" with scenarios {
  with_tool(() => {
    process = start_command("bookshop.json")
    process.close_output()
    expect process.wait_for_exit(1m) == 3
  })
}

// ---- Mistakes in a file ----

// Each case changes one thing in the example.
table Mistake        | from: Str                  | to: Str                    | message: Str {
  part_of_a_cent     | "19.99"                    | "19.995"                   | `"lines[0].unit_price": must have at most 2 digits after the point`
  negative_price     | "19.99"                    | "-19.99"                   | `"lines[0].unit_price": must be 0 to 1000000000000`
  no_units           | `"quantity": 10`           | `"quantity": 0`            | `"lines[3].quantity": must be at least 1`
  over_100_percent   | "12.5"                     | "100.5"                    | `"discounts[0].off.percent": must be 0 to 100`
  misspelled_field   | "excludes"                 | "exclude"                  | `"discounts[0]": line 14: exclude isn't allowed here. Did you mean excludes?`
  no_such_day        | "2026-03-02"               | "2026-02-30"               | `"date": must be a date, such as 2026-01-02`
  year_zero          | "2026-03-02"               | "0000-03-02"               | `"date": can't be before the year 1`
  credit_year_zero   | "2026-03-09"               | "0000-03-09"               | `"credit_notes[0].date": can't be before the year 1`
  unknown_country    | `"GB"`                     | `"XX"`                     | `invoice line 1: there are no tax rates for the country XX`
  before_any_rate    | "2026-03-02"               | "1999-03-02"               | `invoice line 1: GB has no standard rate for 1999-03-02`
  missing_line       | "[4]"                      | "[5]"                      | `the discount "Trade" excludes line 5, which isn't on the invoice`
  large_discount     | "10.00"                    | "95.48"                    | `the discount "Voucher" is 95.48, but its lines have only 95.47 left`
  too_much           | "19.99"                    | "400000000000"             | `the prices come to more than 1,000,000,000,000.00`
  credit_for_nothing | `"line": 2`                | `"line": 9`                | `credit note CN-8 credits line 9, which isn't on the invoice`
  credit_too_large   | `"line": 2, "quantity": 1` | `"line": 1, "quantity": 2` | `credit note CN-8 credits more of line 1 than the 1 left`
  credit_repeated    | "CN-8"                     | "CN-7"                     | `credit note CN-7 is listed twice`
  credit_year_early  | "2026-03-09"               | "2025-03-09"               | `credit note CN-7 is dated before its invoice`
  newest_first       | "2026-03-09"               | "2026-03-21"               | `credit note CN-8 is dated before CN-7, which is listed ahead of it`
}

test "a mistake in an invoice is refused, with the reason" with scenarios {
  mistake = each(Mistake.all)
  with_tool(() => {
    write_file("bad.json", bookshop.replace(mistake.from, mistake.to))
    expect run_command("bad.json")
      == CommandResult { exit_code: 1, stderr: "penny: bad.json: {mistake.message}\n" }
  })
}

test "prices may come to the limit, but not to a cent more" with scenarios {
  expect_run("limits", "--documents-only over.json limit.json", "limit.txt", [
    "over.json: the prices come to more than 1,000,000,000,000.00",
  ])
}

test "a discount or a credit note that doesn't fit is refused, and uses no number" with scenarios {
  expect_run("limits", "line.json large.json item.json again.json fits.json", "fits.txt", [
    `line.json: the discount "Trade" excludes line 3, which isn't on the invoice`,
    `large.json: the discount "Voucher" is 9.01, but its lines have only 9.00 left`,
    "item.json: credit note C1 credits line 3, which isn't on the invoice",
    "again.json: credit note C1 is listed twice",
  ])
}

test "an invoice needs a line, and a credit note an item" {
  header = bookshop.cut_text(`"lines"`).0
  expect output_for("{header}\"lines\": []}".bytes, documents_only: true) fails json.Error {
    path: "lines",
    ..,
  }

  emptied = bookshop.replace(`[{ "line": 1, "quantity": 1 }]`, "[]")
  expect output_for(emptied.bytes, documents_only: true) fails json.Error {
    path: "credit_notes[0].items",
    ..,
  }
}

// ---- Currencies and blank fields ----

test "invoices in yen and dinars are refused, and one in kronor is printed" with scenarios {
  with_tool(() => {
    write_invoice("yen.json", Invoice { ..german("A1", [line(1001)]), currency: "Jpy" })
    write_invoice("dinar.json", Invoice { ..german("A2", [lamp()]), currency: "KWD" })
    write_invoice("krona.json", Invoice { ..german("A3", [lamp()]), currency: "SEK" })
    expect run_command("yen.json dinar.json krona.json") == CommandResult {
      exit_code: 1,
      stdout: lamp_text("Invoice A3", "2026-03-02, in SEK") + no_differences,
      stderr: "penny: yen.json: the currency Jpy doesn't have two decimal places\n"
        + "penny: dinar.json: the currency KWD doesn't have two decimal places\n",
    }
  })
}

test "white space doesn't get a currency past the list, and isn't in the refusal" with scenarios {
  expect_run("fields", "--documents-only yen.json dinar.json label.json", "label.txt", [
    "yen.json: the currency JPY doesn't have two decimal places",
    "dinar.json: the currency kwd doesn't have two decimal places",
  ])
}

test "a file with a blank field is refused, and uses no number" with scenarios {
  option = each("", "--documents-only")
  output = file_in("fields", "right.txt")
  with_folder("fields", () => {
    expect run_command("{option} number.json customer.json currency.json note.json right.json")
      == CommandResult {
        exit_code: 1,
        stdout: if option.is_empty() { output } else { output.replace(no_differences, "") },
        stderr: "penny: number.json: the invoice number is blank\n"
          + "penny: customer.json: the customer is blank\n"
          + "penny: currency.json: the currency is blank\n"
          + "penny: note.json: a credit note's number is blank\n",
      }
  })
}

// The example's fields that mustn't be blank.
table Identifier | value: Str      | message: Str {
  number         | "INV-1042"      | "the invoice number is blank"
  customer       | "Harbour Books" | "the customer is blank"
  currency       | "GBP"           | "the currency is blank"
  first_note     | "CN-7"          | "a credit note's number is blank"
  last_note      | "CN-8"          | "a credit note's number is blank"
}

test "a field is blank whichever white space it has" with scenarios {
  field = each(Identifier.all)
  blank = each("", " ", `\t`, `\r`, `\n`, ` \r\n\t `)
  with_tool(() => {
    write_file("bad.json", bookshop.replace(field.value, blank))
    expect run_command("bad.json")
      == CommandResult { exit_code: 1, stderr: "penny: bad.json: {field.message}\n" }
  })
}

test "no other character is white space" {
  source = bookshop.replace(each(Identifier.all).value, each(`\f`, `\u000b`, `\u00a0`, `\u200b`))
  expect output_for(source.bytes, documents_only: true).count("===\n") == 3
}

test "a field that's accepted is printed with its spaces" {
  value = each(Identifier.all).value
  expect output_for(bookshop.replace(value, " {value} ").bytes, documents_only: false)
    == bookshop_output.replace(value, " {value} ")
}

// ---- Invoice numbers that are repeated ----

test "a second file for an invoice can't credit the same lamp again" with scenarios {
  with_tool(() => {
    write_invoice("first.json", german("A1", [lamp()], [credit("C1", 9)]))
    write_invoice("second.json", german("A1", [lamp()], [credit("C2", 10)]))
    write_invoice("third.json", german("a1", [lamp()], [credit("C1", 9)]))
    expect run_command("--documents-only first.json second.json third.json") == CommandResult {
      exit_code: 1,
      stdout: [
        lamp_text("Invoice A1", "2026-03-02, in EUR"),
        lamp_text("Credit note C1", "2026-03-09, in EUR, against invoice A1"),
        lamp_text("Invoice a1", "2026-03-02, in EUR"),
        lamp_text("Credit note C1", "2026-03-09, in EUR, against invoice a1"),
      ].join("\n"),
      stderr: "penny: second.json: invoice A1 was already given in first.json\n",
    }
  })
}

test "a file that's named twice is printed once, and a refused one uses no number" with scenarios {
  with_tool(() => {
    write_invoice("wrong.json", german("A1", [lamp()], [credit("C1", 9, quantity: 2)]))
    write_invoice("right.json", german("A1", [lamp()]))
    expect run_command("wrong.json right.json right.json") == CommandResult {
      exit_code: 1,
      stdout: lamp_text("Invoice A1", "2026-03-02, in EUR") + no_differences,
      stderr: "penny: wrong.json: credit note C1 credits more of line 1 than the 1 left\n"
        + "penny: right.json: invoice A1 was already given in right.json\n",
    }
  })
}

test "a file that the older routine fails on uses no number, though it was priced" with scenarios {
  with_tool(() => {
    write_invoice("runaway.json", Invoice { ..runaway(), number: "INV-1042" })
    run = run_command("runaway.json bookshop.json")
    expect run.stdout == bookshop_output
    expect run.stderr.starts_with("penny: runaway.json: the older routine failed")
  })
}

test "numbers that differ only in a space or a control character are two invoices" with scenarios {
  (first, second) = each(("A1", "A1 "), ("A1", "A1\t"), ("A1\t", "A1\n"))
  with_tool(() => {
    write_invoice("first.json", german(first, [lamp()], [credit("C1", 9)]))
    write_invoice("second.json", german(second, [lamp()], [credit("C1", 9)]))
    run = run_command("first.json second.json")
    expect run.exit_code == 0 and run.stdout.count("=== Credit note C1") == 2
  })
}

// There are few numbers, so that files often share one. A file that credits 3 lamps is refused.
type Digit = Int where 0 <= it <= 3
data LampFile { number: Digit, credited: Digit }
type LampFiles = List<LampFile> where 1 <= it.size <= 6

const lamp_numbers: List<Text> = ["A1", "a1", "A1 ", "A2"]

test "no run returns more than an invoice charged" (files: LampFiles, documents_only: Bool)
    with scenarios {
  with_tool(() => {
    var command = if documents_only { "--documents-only" } else { "" }
    var first_credits = Map<Text, Int>()
    for LampFile { number, credited } in files {
      notes = List.filled_by(credited, at => credit("C{at}", 9))
      name = "{number}-{credited}.json"
      write_invoice(name, german(lamp_numbers[number], [line(10, 2)], notes))
      command.add(" {name}")
      if credited <= 2 {
        _ = first_credits.get_or_insert(lamp_numbers[number], 1190 * credited)
      }
    }

    run = run_command(command)
    expect credited_in(run.stdout).all((_, cents) => cents <= 2380)

    // Each invoice is still printed, from its first file that's right, and the rest are reported.
    expect credited_in(run.stdout) == first_credits
    expect run.stdout.count("=== Invoice") == first_credits.size
    expect run.stderr.lines().size == files.size - first_credits.size
    expect run.exit_code == if files.size == first_credits.size { 0 } else { 1 }
  })
}

// ---- Credit notes' dates ----

test "a credit note from the day before its invoice is refused" with scenarios {
  with_tool(() => {
    write_invoice("early.json", german("A1", [lamp()], [credit("C1", 1)]))
    expect run_command("early.json") == CommandResult {
      exit_code: 1,
      stderr: "penny: early.json: credit note C1 is dated before its invoice\n",
    }
  })
}

test "a credit note that's older than the one ahead of it is refused" with scenarios {
  with_tool(() => {
    write_invoice("order.json", mugs([credit("C1", 5), credit("C2", 20), credit("C3", 19)]))
    expect run_command("--documents-only order.json") == CommandResult {
      exit_code: 1,
      stderr: "penny: order.json: credit note C3 is dated before C2, which is listed ahead of it\n",
    }
  })
}

test "credit notes may have the invoice's date, and are then priced as they're listed" {
  source = json.encode(mugs([credit("C2", 2), credit("C1", 2)]))
  expect squeezed(output_for(source, documents_only: true))
      .lines()
      .filter(each => each.starts_with("===") or each.contains("Totals"))
    == [
      "=== Invoice A1 ===",
      "Totals 2.00 10.00 1.90 11.90",
      "=== Credit note C2 ===",
      "Totals 0.67 3.33 0.63 3.96",
      "=== Credit note C1 ===",
      "Totals 0.66 3.34 0.64 3.98",
    ]
}

test "whatever the dates, the first note that's out of order is named" with scenarios {
  // The first is before the invoice, though its day and month are the latest. The second ties.
  days = ["2025-12-31", "2026-03-02", "2026-03-31", "2026-04-01"]
  dates = [each(days), each(days), each(days)]
  notes = List.filled_by(3, at => CreditNote {
    ..credit("C{at + 1}", 2),
    date: time.Date.parse(dates[at]) else panic("that's a date"),
  })

  var reasons = List<Text>()
  for at, date in dates {
    if date < "2026-03-02" {
      reasons.push("C{at + 1} is dated before its invoice")
    } else if not dates[..at + 1].is_sorted() {
      reasons.push("C{at + 1} is dated before C{at}, which is listed ahead of it")
    }
  }

  with_tool(() => {
    write_invoice("mugs.json", mugs(notes))
    run = run_command("mugs.json")
    if reasons.first() is some(reason) {
      expect run
        == CommandResult { exit_code: 1, stderr: "penny: mugs.json: credit note {reason}\n" }
    } else {
      expect run.exit_code == 0 and run.stdout.count("=== Credit note") == 3
    }
  })
}

// ---- Choosing how tax is rounded ----

test "any other tax_rounding refuses the file" with scenarios {
  value = each(
    `"total"`,
    `"Rate"`,
    `"rate "`,
    `""`,
    "null",
    "true",
    "1",
    `["rate"]`,
    `{"rate": null}`,
    `{"rate": []}`,
    `{"rate": {}}`,
  )
  with_folder("by_rate", () => {
    write_file("wrong.json", file_in("by_rate", "wrong.json").replace(`"total"`, value))
    run = run_command("wrong.json right.json")
    expect run.exit_code == 1 and run.stdout == file_in("by_rate", "right.txt")
    expect run.stderr.starts_with(`penny: wrong.json: "tax_rounding`)
  })
}

test "an invoice that chooses by line is printed as one that doesn't choose" with scenarios {
  with_tool(() => {
    write_file("line.json", bookshop.replace(`"lines"`, `"tax_rounding": "line", "lines"`))
    expect run_command("{each("", "--tax-by-rate")} line.json")
      == CommandResult { stdout: bookshop_output }
  })
}

// ---- Cash rounding ----

test "there's no cash table unless cash_rounding is true" with scenarios {
  expect_run("cash", "--documents-only step.json null.json off.json silent.json", "off.txt", [
    `step.json: "cash_rounding": must be true or false`,
    `null.json: "cash_rounding": is null`,
  ])
}

test "any other cash_rounding refuses the file" {
  value = each(`"true"`, `"false"`, `""`, "0", "1", "[]", "[true]", `{}`)
  source = file_in("cash", "lamp.json").replace("true", value)
  expect output_for(source.bytes, documents_only: true) fails json.Error {
    path: "cash_rounding",
    ..,
  }
}

test "three mugs that come back one by one are refunded just what was paid for them" {
  notes = [credit("C1", 5), credit("C2", 6), credit("C3", 7)]
  source = json.encode(Invoice { ..german("A1", [line(9.1, 3)], notes), cash_rounding: true })
  expect output_for(source, documents_only: true).lines().filter(each => each.starts_with("To "))
    == ["To pay    32.50", "To refund  10.85", "To refund  10.80", "To refund  10.85"]
}
