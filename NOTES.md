# Notes

## Open questions
None.

## Rules that must always hold
1. Line discounts add up to the invoice discount exactly. An excluded line gets none, every other share is less than a cent from exact, and no line goes below zero.
2. A document's lines add up to its totals, and to its summary at each rate. A price that includes tax is what the customer pays.
3. The credit notes that one run prints for an invoice number never return more than was charged, and return exactly that once everything is credited. That holds for each group, each rate, the totals and the cash. It holds for each line too, though by rate only for its discount and its price after discounts.
4. A credit note credits its own items, each less than a cent from its proportion of the line's price after discounts. No figure on it is negative, but for its cash rounding.
5. Credit notes are printed in date order, with none before their invoice. Adding one at the end never changes an earlier note or refund.
6. By rate, a group's tax is the tax on its whole amount, rounded once, on the invoice and on its credit notes so far. That changes no discount and no price after discounts.
7. With cash rounding, every amount to pay or refund is a multiple of 0.05, and is the total plus a rounding of less than 0.05 either way. Nothing outside its table changes.
8. Every penny of difference from the old figures is traced to one step. A discount is listed only if the routines disagree on its amount or shares, and its reason quotes only old figures that were really given.
9. No document is printed with a blank number, customer or currency.

## Other rules
### Pricing
- An exempt line shares in discounts unless they exclude it.
- A discount comes off prices as they're listed: off the gross where a price includes tax, and off the net elsewhere. So at 20%, a voucher for 10.00 saves from 10.00 to 12.00, and the Discount column can mix gross and net amounts.
- A percentage has up to four decimal places. It's rounded once for the invoice, and then spread.
- Credit notes that were already paid are priced again, and cash rounding goes by their corrected totals. Nothing settles the difference, or makes up for what was rounded by hand.
- Two categories at one rate are rounded together by rate. The summary has one row for each rate, which may add up two groups. Its net amount times its rate can miss its tax by a cent or so where prices include tax, or on a credit note after the first.
- A line that a credit note lists twice is two items, each with its own share of the tax.
- Cash rounding works in any country and accepted currency, and under `--documents-only`. It bears no tax, belongs to no line and isn't in the account.

### Refusals
- Nothing is printed for a file that's refused, and it doesn't use up its invoice number. The other files are still done.
- A file is malformed if it has an unknown field, a date in the year 0000, or a `tax_rounding` or `cash_rounding` that's null or isn't one of its two values.
- Blank means empty or only spaces, tabs, carriage returns and line feeds. Text that's accepted keeps those.
- The refused currencies are BHD, BIF, CLF, CLP, DJF, GNF, IQD, ISK, JOD, JPY, KMF, KRW, KWD, LYD, OMR, PYG, RWF, TND, UGX, UYI, UYW, VND, VUV, XAF, XOF and XPF, in any case of letters and with any of that white space around them. The refusal spells one as the file does, without the white space. Anything else, such as "Yen" or "J PY", is only a label.
- Future dates are accepted. A note may have its invoice's date, and notes of one day are priced as they're listed.
- Of the credit notes that are out of date order, the refusal names the first. If that one is dated before both its invoice and the note ahead of it, the reason is the invoice.
- Credit note numbers are compared as invoice numbers are. Different invoices may share one.

### Accounts
- A discount's step replaces just its own old amount and shares, and later discounts keep theirs until their own steps. Steps that cancel out are still shown.
- A reason says that totals follow from the lines only if they moved by just the lines' sum. Where neither that nor a percentage's working explains a discount's step, "it shifts the old totals, which are rounded on their own".
- If the older routine gave a share where the corrected lines have nothing left, the reason begins "its share of 0.00 is 0.00". If it gave nothing for a fixed discount, the lines' reasons quote that, and the totals' doesn't.
- If a line's Tax step moves its net amount and tax by other than it moves its total, the reason ends with ", and the older routine rounds net, tax and total separately". No other row's reason says so.
- By rate, the steps before Tax by rate keep their by-line pennies and reasons, except that a Tax step says ", less … that would have been credited by line", even if just that was credited.
- Tax by rate is listed only where it moves something, and in the totals it "follows from the lines". On a line, it gives the group's working, the line's own exact tax, what it got and its by-line tax. The working has ", less … credited before" just if an earlier note has an item in that group, even if that's 0.00.
- The older routine counts as failing if a document's old figures come to more than 10^16, as they can once an old line is below zero. So it does if a discount's old amount and shares do, or the figures after any step.
