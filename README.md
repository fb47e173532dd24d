# Where the Penny Went

`penny` is for an accounts team whose invoices have lines that don't add up to their totals. Their older routine, the Python module [legacy/billing.py](legacy/billing.py), spreads discounts in floats. `penny` prices an invoice and its credit notes again in whole cents, prints them, and traces every penny of difference to the step that caused it.

## Correcting an invoice
Each invoice is a JSON file. This one, [examples/voucher.json](examples/voucher.json), shares a voucher among three lines:

```json
{
  "number": "A1", "customer": "Harbour Books", "date": "2026-03-02", "country": "GB", "currency": "GBP",
  "lines": [
    { "description": "Pen", "category": "standard", "unit_price": 10.00 },
    { "description": "Ink", "category": "standard", "unit_price": 10.00 },
    { "description": "Atlas", "category": "zero", "unit_price": 10.00 }
  ],
  "discounts": [{ "name": "Voucher", "off": { "amount": 5.00 } }]
}
```

To build the program, you need Stet, Python 3.11 or later and a C compiler. These commands build it and run it:

```sh
stet release -o out/penny
out/penny examples/voucher.json
```

It prints the corrected invoice, a summary by tax rate, and an account of the differences from the old figures:

```text
=== Invoice A1 ===
Harbour Books, 2026-03-02, in GBP

Line  Item    Qty  Price  Rate  Discount    Net   Tax  Total
   1  Pen       1  10.00   20%      1.67   8.33  1.67  10.00
   2  Ink       1  10.00   20%      1.67   8.33  1.67  10.00
   3  Atlas     1  10.00    0%      1.66   8.34  0.00   8.34
      Totals                        5.00  25.00  3.34  28.34

Discount       On   Off
1. Voucher  30.00  5.00

Rate    Net   Tax
20%   16.66  3.34
0%     8.34  0.00

Where the pennies went  Discount    Net    Tax  Total  Why
Line 3, old                 1.67   8.33   0.00   8.33
  Discount 1, Voucher      -0.01  +0.01         +0.01  its share of 5.00 is 1.6666...: 1.66 with no spare cent, not 1.67
Line 3, corrected           1.66   8.34   0.00   8.34
Totals, old                 5.00  25.00   3.33  28.33
  Adding up                              +0.01  +0.01  the totals are the sum of the rounded lines
Totals, corrected           5.00  25.00   3.34  28.34

The old lines' discounts came to 5.01, not 5.00.
The old lines' net amounts came to 24.99, not 25.00.
The old lines' taxes came to 3.34, not 3.33.
```

The older routine took 1.67 off each line, which came to a penny more than the voucher. [A longer example](examples/bookshop.json) has stacked discounts and credit notes, and [its output](examples/bookshop.txt) is beside it.

You can name as many files as you like. The option `--documents-only` leaves out the accounts, and `--tax-by-rate` [rounds tax by rate](#rounding-tax-by-rate) where a file doesn't choose. If you move the program, keep the folder penny.foreign beside it.

## What a file holds
| In | Required | Optional |
|-|-|-|
| The invoice | `number`, `customer`, `date`, `country`, `currency`, `lines` | `discounts`, `credit_notes`, `tax_rounding`, `cash_rounding` (false) |
| A line | `description`, `unit_price`, and a tax `category`, such as `standard`, `reduced` or `exempt` | `quantity` (1), `includes_tax` (false) |
| A discount | `name`, and `off`, which is `{"percent": 12.5}` or `{"amount": 10.00}` | `excludes`, a list of line numbers |
| A credit note | `number`, `date`, and `items`, each with a `line` and a `quantity` | |

Lines are numbered from 1, prices are in whole cents, and quantities are in whole units. Tax rates are those of the invoice's date, on its credit notes too. They come from the older routine's table for CH, DE, FR and GB. That table is a sample, so check it before you rely on it.

Keep all of an invoice's credit notes in its one file, in the order that they were issued. Nothing is remembered between runs, so two runs can credit the same units twice.

## The rules
Amounts are rounded to the nearest cent, and a half goes up. The accounts name these steps:

| Step | Now | In the older routine |
|-|-|-|
| Discount 1, 2, ... | Each applies to what the earlier ones left. Its shares are rounded down, and the spare cents go to the lines that lost the most, earlier lines first. | Each share is rounded on its own. |
| Part returned | A credit is what all of the line's returned units come to, less what was credited before. | Each credit is rounded on its own. |
| Adding up | Totals are the sum of the lines. | Totals are rounded on their own. |
| Tax | It's rounded on each line. A credit has the tax on all that's been returned, less the tax credited before. | Each credit is taxed on its own. Net, tax and total are rounded separately. |
| Tax by rate | If tax is rounded by rate, this leads from the by-line figures to the corrected ones. | There's no such step. |

To find the step behind a penny, `penny` runs the older routine in a sandbox, and has it price the invoice again with one more step done the new way each time. So if a penny of discount also moves the tax, both are traced to the discount.

### Rounding tax by rate
A file's `tax_rounding` can be `"line"`, which is the usual way, or `"rate"`. At 20%, three lines of 0.12 bear 0.06 by line and 0.07 by rate. Credit notes follow their invoice, and by rate each heading ends with "tax rounded by rate". A later run won't know that you used `--tax-by-rate`, so put the choice in the file if you'll add notes later.

By rate, tax is rounded once for each *group*. A group is the lines of one rate whose prices include tax, or those of one rate whose prices don't. Each line gets its own exact tax rounded down, and spare cents go as they do for a discount. A credit note has the rounded tax on all that's been credited in the group, less the group's tax on earlier notes. So one line's tax may come back over or under what that line was charged.

### Rounding cash to five cents
If an invoice is settled in coins of 0.05, give it `"cash_rounding": true`. After its summary, each document then gets a table with its total, the rounding, and the amount to pay or refund. The amount to pay is the total, to the nearest 0.05. A refund is the total of the credit notes so far, to the nearest 0.05, less the earlier refunds. So three mugs at 10.83 cost 32.50, and one by one they get back 10.85, 10.80 and 10.85.

## Limits and exit codes
A file is refused, with the reason on standard error, in these cases:

1. Its number, customer or currency is blank, or its currency is a code such as JPY that doesn't have two decimal places.
2. Its prices come to more than 1,000,000,000,000.00, since the old floats lose whole cents not far above that.
3. A discount excludes a line that isn't there, or is more than its lines have left.
4. A credit note has a blank or repeated number, credits what wasn't sold, or is dated before its invoice or the note ahead of it.
5. It can't be read, is malformed, or has a line with no tax rate.
6. Its invoice number was already printed in this run. Numbers are compared exactly, control characters included, so "A1", "a1" and "A1 " are three invoices, and each can credit the same goods.
7. The older routine fails to price it. That doesn't matter under `--documents-only`.

The exit code is 1 if any file was refused, 2 for a wrong command line or a missing penny.foreign, and 3 if output was lost. It's 101 if the older routine is killed, and then the remaining files aren't done.

An invoice with 20,000 lines, 10 discounts and 6,000 credit notes takes about 12 seconds. Hundreds of discounts on the same lines are slow: 300 on each of 300 lines take about 8 seconds, and twice as many take nearly four times as long.

[NOTES.md](NOTES.md) has the finer rules.

## What's proved
The proofs start once an invoice has been read and its rates looked up, and stop before the figures are laid out as text. "Charged" means what's on the corrected invoice, and not what was really paid under the old figures.

**Refusals and runs**
- Pricing refuses an invoice and its credit notes in just cases 1 to 4 above. Neither pricing nor cash rounding can crash or overflow.
- No invoice number is printed twice in a run, and credit notes are laid out in date order.

**Invoices**
- Each discount's shares add up to it exactly, and the lines' discounts add up to the invoice's. An excluded line gets no share, every other share is less than a cent from exact, and no line goes below zero.
- Python is asked for each line's rate by the invoice's country and date.
- A line's tax is right to the nearest cent by line, and less than a cent from exact by rate. An exempt line has none. Where a price includes tax, the line's total is that price less its discount.

**Credit notes**
- A note's rows are its own items, in their order. Each is less than a cent from its part of the line's price after discounts, and its tax is less than a cent from exact, at the rate that was charged.
- The notes never return more discount, net amount, tax or total than was charged, and return exactly that once all the units are back. This holds for the whole invoice, in its totals and at each rate, and for any one group. By line it holds for any one line too, and by rate for that line's discount and price after discounts.
- Cash refunds never come to more than the amount to pay, and come to exactly that once everything is back.
- No credit or refund is negative, and adding a note at the end changes no earlier one, so long as the invoice and its rounding stay the same.

**Both kinds of document**
- The lines add up to the totals, and net plus tax is the total. The summary has just the document's rates, each with the sum of its lines, and adds up to the totals too.
- A file's `tax_rounding` is obeyed. By rate, each group's tax is as described above, and no row's units, discount or price after discounts change.
- With `cash_rounding`, one table is made from each document's own figures, and without it none is. Its amount is as described above, and is the total plus a rounding of less than 0.05 either way.
- Each account starts at the figures that Python gave for that document and ends at the corrected ones, and its steps' pennies are exactly the difference. It never lists a discount whose amount and shares equal the old ones that it's compared with.

Three things are checked on every run instead: that a rate from Python is from 0% to 100% with at most four decimal places, that the old figures have as many rows as the document, and that no sum in a summary or an account overflows.

## What's only tested
- Reading the JSON is only tested, and so is all of the Python, including whether it gives the right rates and old figures, and whether each line gets its own rate as an exact percentage.
- Tests check the printed text, including that every credit note is there, and that each figure, account and cash table is in its own place.
- They check which line gets a spare cent, which step gets each penny, and that each reason is true.
- They check the list of refused currencies, the white space around one, the height of the limit on prices, and what each refusal says, including that a repeated number really was printed.
- They check that `--tax-by-rate` chooses for a file that doesn't, and that cash rounding changes nothing but its own table.

[test/random_invoices.py](test/random_invoices.py) compares the built program's output with a model on 4,500 random invoices, and also checks that output without the model. To run every check, use `stet prove --thorough` and then `stet test --thorough --scripts`.
