# Where the Penny Went

`penny` corrects how an invoice spreads discounts over lines with different tax rates. It prints the corrected invoice and its credit notes, and traces every penny of difference from the older routine to one step.

The older routine is the Python module [legacy/billing.py](legacy/billing.py). `penny` still asks it for tax rates, and runs it in a sandbox to get the old figures. Its table of rates for CH, DE, FR and GB is a sample, so check it before you rely on it.

## Running it
Building needs Stet, Python 3.11 or later and a C compiler. Keep the folder out/penny.foreign beside the program.

    stet release -o out/penny
    out/penny examples/bookshop.json
    out/penny --documents-only examples/bookshop.json
    out/penny --tax-by-rate examples/bookshop.json

Name as many files as you like. `--documents-only` leaves out the account of the differences. `--tax-by-rate` [rounds tax by rate](#rounding-tax-by-rate) where a file doesn't choose. The exit code is 1 if any file was refused, with the reason on standard error, 2 for a wrong command line or a missing penny.foreign, and 3 if output was lost. It's 101 if the older routine is killed, and then the remaining files aren't done.

A file is refused if an invoice with its number has already been printed in the same run. Separate runs can't be checked against each other, so two of them can still credit the same units twice. Keep all of an invoice's credit notes in one file.

Invoice numbers are compared exactly, spaces and control characters included. So "A1" and "A1 " are two invoices, and so are two numbers that differ only in a control character, though their headings may look the same. Each is printed with its own credit notes, which can credit the same units twice.

Each document is followed by its account, as in this part of [the example's output](examples/bookshop.txt):

    Where the pennies went  Discount    Net   Tax  Total  Why
    Line 3, old                 5.31  19.19  0.00  19.19
      Discount 2, Voucher      -0.01  +0.01        +0.01  its share of 10.00 is 2.2457...: 2.24 with no spare cent, not 2.25
    Line 3, corrected           5.30  19.20  0.00  19.20

    The old lines' discounts came to 22.41, not 22.40.

## The input
A file holds one invoice in JSON, like [examples/bookshop.json](examples/bookshop.json). Lines are numbered from 1.

| In | Required | Optional |
|-|-|-|
| The invoice | `number`, `customer`, `date`, `country`, `currency`, `lines` | `discounts`, `credit_notes`, `tax_rounding`, which is `"line"` or `"rate"`, and [`cash_rounding`](#rounding-cash-to-five-cents) (false) |
| A line | `description`, `unit_price`, and a tax `category`, such as `standard`, `reduced` or `exempt` | `quantity` (1), `includes_tax` (false) |
| A discount | `name`, and `off`, which is `{"percent": 12.5}` or `{"amount": 10.00}` | `excludes`, a list of line numbers |
| A credit note | `number`, `date`, and `items`, each with a `line` and a `quantity` | |

Prices are in whole cents, and quantities in whole units. An invoice's prices may come to 1,000,000,000,000.00 at most, since the old floats lose whole cents not far above that. List all of an invoice's credit notes, in the order that they were issued. A file is refused if a note is dated before its invoice, or before the note ahead of it. A note may have the invoice's date, and notes of one day are priced as they're listed. Future dates are accepted, on invoices and credit notes alike.

These currencies don't have two decimal places, and are refused in any case of letters, with or without white space around them: BHD, BIF, CLF, CLP, DJF, GNF, IQD, ISK, JOD, JPY, KMF, KRW, KWD, LYD, OMR, PYG, RWF, TND, UGX, UYI, UYW, VND, VUV, XAF, XOF and XPF. Any other currency is only a label.

A file is refused if its invoice number, its customer, its currency or a credit note's number is blank, which means empty or only white space. Here and around a currency, white space means spaces, tabs, carriage returns and line feeds. Text that's accepted keeps its white space.

## The steps
Wherever a step rounds an amount, it goes to the nearest cent, and a half goes up.

| Step | Now | In the older routine |
|-|-|-|
| Discount 1, 2, ... | Each applies to what the earlier ones left. Its shares are rounded down, and the spare cents go to the lines that lost the most, earlier lines first. | Each share is rounded on its own. |
| Part returned | A credit is what all of the line's returned units come to, less what was credited before. | Each credit is rounded on its own. |
| Adding up | Totals are the sum of the lines. | Totals are rounded on their own. |
| Tax | It's rounded on each line. A credit has the tax on all that's been returned, less the tax credited before. | It's worked out in floats, for each credit on its own. Net, tax and total are rounded separately. |
| Tax by rate | If the invoice is rounded by rate, this leads from the by-line figures to the corrected ones. | There's no such step. |

To find the step behind a penny, `penny` has the older routine price the invoice again and again, with one more step done the new way each time. What changes between two runs belongs to that step. So if a penny of discount also moves the tax, both are traced to the discount.

Each discount is compared with the amount and shares that the older routine really gave for it. Its step replaces just those with the corrected ones, and later discounts keep their old ones until their own steps. So a discount that both routines agree on is never listed, and [two that cancel out](test/runs/stacked/shop.txt) are both shown.

## Rounding tax by rate
By line, a rate's tax can differ from that rate of its whole net amount. At 20%, three lines of 0.12 bear 0.06, where 20% of 0.36 would be 0.07. By rate, they bear 0.07.

An invoice is rounded as its `tax_rounding` says. Without one, it's rounded by line, or by rate under `--tax-by-rate`. Credit notes follow their invoice, and by rate each heading ends with "tax rounded by rate". Nothing remembers an earlier run's option, so put the choice in the file if you'll add credit notes later.

- A **group** is the lines of one rate whose prices include tax, or those of one rate whose prices don't. The summary still has one row for each rate, which may add up two groups.
- **On the invoice,** a group's tax is worked out on the sum of its prices after discounts, and rounded once. Each line gets its own exact tax, rounded down, and the spare cents go one each to the lines that lost the most, earlier lines first. A price that includes tax is still what the customer pays, so its net amount moves.
- **On a credit note,** a group's tax is the rounded tax on all that's been credited in that group, this note included, less the group's tax on earlier notes. It's spread over the note's items in the same way. A line that's listed twice is two items.

By rate, tax is charged on the group. So it's each group's tax that comes back exactly, and never more than was charged. The same goes for the net amount or total that tax moves. **One line's tax may come back over or under its row on the invoice.** Of [four lines of 0.50 at 19%](test/runs/by_rate/screws.txt), the last is charged 0.09, and gets 0.10 back if it's the first to be returned.

Multiplying a summary's net amount by its rate can still miss by a cent or so where prices include tax, since their tax is worked out from the total. So can doing that for a single credit note after the first.

## Rounding cash to five cents
If an invoice is settled in coins of 0.05, give it `"cash_rounding": true`. That works in any country and any accepted currency, by line or by rate. Any value but `true` or `false` refuses the file, null included. The invoice and each of its credit notes then get a table after the summary by rate, under `--documents-only` too:

    Total     10.81
    Rounding  -0.01
    To pay    10.80

- **To pay** is the invoice's total, to the nearest 0.05.
- **To refund** is the total of the credit notes so far, this one included, to the nearest 0.05, less the earlier refunds.

So the refunds never come to more than was paid, and come to exactly that once everything is returned. **After the first, a refund may not be the nearest 0.05 to its own total,** and its rounding can be up to 0.04 either way. Three mugs at 10.83 cost 32.50, and one by one they get back 10.85, 10.80 and 10.85. Rounded on their own, they'd get 32.55.

The rounding bears no tax and belongs to no line, so nothing else that's printed changes. The older routine has no such figure, so it isn't in the account.

## What's proved
The proofs start once an invoice has been read and its rates looked up. They stop at the figures, numbers and dates, before those are laid out as text. A file that's priced is still refused if the older routine fails on it, unless you ask for `--documents-only`.

Here, "charged" means what's on the corrected invoice, and the credit notes are the corrected ones in the same file. The proofs know nothing of what was really paid under the old figures, or of what another run printed. So an earlier note is only sure to stay the same if its invoice is unchanged, and its tax is rounded the same way.

**What's accepted**
- An invoice is priced unless its number, customer or currency is blank, its currency is on the list of those refused, its prices come to more than the limit, a discount excludes a line that isn't there, or a fixed discount is more than its lines have left. Those are always refused.
- Credit notes are priced if they have different numbers that aren't blank, are in date order with none before the invoice, and credit only what was sold, and are refused otherwise.
- Pricing an invoice or its credit notes never crashes or overflows, by line or by rate.

**Invoices**
- The shares of each discount add up to it exactly, and the lines' discounts add up to the invoice's.
- A line gets no share of a discount that excludes it. Every other share is less than a cent from its exact value, and no line goes below zero.
- Python is asked for each line's rate by the invoice's country and date.
- An invoice line's tax is right to the nearest cent for its rate if it's rounded by line, and less than a cent from exact by rate. An exempt line has none. Where a price includes tax, the line's total is that price less its discount.

**Credit notes**
- A note's rows are its own items, in their order. Adding notes at the end never changes the earlier ones.
- A credit for part of a line is less than a cent from its exact proportion of the line's price after discounts. Its tax is less than a cent from the exact tax on that credit, at the rate that the invoice charged.
- By line, returning all of a line's units, in any number of notes, gives back exactly its discount, net amount, tax and total. No line is ever credited more than that. By rate, that's only true of its discount and its price after discounts.
- Either way, returning all of a [group's](#rounding-tax-by-rate) lines gives back exactly the group's discount, net amount, tax and total. Once every line is returned, the notes add up to the invoice, at each rate and in the totals.
- Credit notes never return more than was charged, for a group, at a rate or in all, and have no negative discount, net amount, tax or total.

**Rounding by rate**
- A group's tax is the tax on its whole amount, rounded once. That's true of the invoice, and of its credit notes so far, taken together.
- Rounding by rate changes no row's units, discount or price after discounts, and no figure on an invoice that's rounded by line.
- An invoice that has a `tax_rounding` is rounded that way, and its credit notes are always rounded as it is.

**Cash rounding**
- Every amount to pay or refund is a multiple of 0.05, and isn't negative. It's the document's total plus its rounding, which is less than 0.05 either way. Working it out never crashes or overflows.
- The amount to pay is the invoice's total, to the nearest 0.05. The refunds so far add up to the total of the credit notes so far, to the nearest 0.05.
- Refunds never come to more than the amount to pay, and come to exactly that once every line is credited. Adding notes at the end never changes an earlier refund.
- With `cash_rounding`, one cash table is made for each document, from that document's own figures. Without it, none is made.

**Invoices and credit notes alike**
- The lines add up to the totals, and net plus tax is the total.
- The summary by rate has just the rates on the document. Each has the sum of its own lines, and together they add up to the totals.
- Each account starts at the figures that Python gave for that document, and ends at its corrected ones. The steps' pennies are exactly the difference.
- An account never lists a discount whose corrected amount and shares are the old ones that it's compared with. That those are what the older routine really gave is only tested.

**A whole run**
- No invoice number is printed twice, so the credit notes that are printed for it all come from one file. Numbers that only look the same, such as "A1" and "A1 ", count as different.
- An invoice's credit notes are laid out in date order, and none is dated before it.

## What's only tested
- That a file is only refused as a repeat if its number was really printed, and which earlier file is named.
- Which step gets each penny, and the reason that's given, including that the old amounts and shares that it quotes were really given.
- Which line gets a spare cent, of a discount or of a group's tax.
- That `--tax-by-rate` chooses the rounding for a file that doesn't.
- That every credit note is printed, under its own number and date, and that each account and cash table is under its own document.
- That cash rounding changes nothing but its own table.
- Which currencies are on the list of those refused, that white space around one is ignored, and how high the limit on prices is.
- Which credit note is named when several are out of order.
- Reading the JSON, and refusing a file that's malformed or has no tax rate.
- All of the Python, including that it returns the right rates and old figures, and giving each line its own rate as an exact percentage.
- The printed text, including that each figure is in the right cell.

[test/random_invoices.py](test/random_invoices.py) compares all that the built program prints with a model, on 2,500 random invoices in every country and on both sides of each change of rate, on 1,200 that are rounded by rate, on 600 with cash rounding, and on 200 whose discounts leave nothing. The model gets its old figures from legacy/billing.py too. The same script checks each reason against the pennies that are printed beside it, what the older routine really gave for each discount, and what earlier notes credited.

## What's checked at run time
- A rate from Python is from 0% to 100%, with at most four decimal places.
- Python's old figures have as many rows as the document.
- No sum in a summary or an account overflows.

## Speed
An invoice with 20,000 lines, 10 discounts and 6,000 credit notes takes about 12 seconds, by line or by rate, and one of 1,000 lines that each have their own discount takes about 7. The older routine runs again for each discount that it spreads differently. So hundreds of discounts stacked on the same lines are slow: 300 on each of 300 lines take 8 seconds, and twice as many take nearly four times as long.
