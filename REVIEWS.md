# Reviews

## 2027-01-06, at b275793
**No bug was found.**

### What was tried
All of it was run on the built program.
- **Money.** 6,000 random invoices, by line and by rate, with cash rounding and every unit returned in shuffled parts. They had tied lines, prices from 0.00 up to hundreds of billions, up to 8 stacked discounts from nothing to everything, and dates on both sides of a change of rate. A separate calculation in exact fractions agreed on the shares, the spare cents of discounts, the invoice's tax, what came back and the cash. Each account ran from legacy/billing.py's figures to the printed ones.
- **Odd input.** Numbers with exponents, quotes or too many places; the largest price and quantity; impossible dates; repeated, misspelled and null fields; control characters and wide text; other encodings; and files that were empty, cut short, doubled or inside a list. Each was read rightly or refused with a reason.
- **Runs.** The same file twice and through a link, a folder, a missing file, bad files ahead of good ones, the program's own output as input, and output that was full or closed. Old figures that run away refuse only their own file, and `--documents-only` still prints it.
- **Size.** 100,000 lines, 30,000 credit notes on one line, 1,000 discounts on 10 lines, 50 discounts on 2,000 lines, and 10,000 files in one run. None took over 6 seconds.

### For the owner to decide
README.md or NOTES.md allows each of these, so they aren't counted as bugs. Each was seen, and none gives a warning. The costliest come first.
1. **The same goods can be credited twice.** Files numbered "A1", "A1 " and "A1" with a zero-width space, each for one item of 12.00 and its return, print three credit notes of 12.00 in one run. Separate runs aren't checked against each other at all. Should numbers that look the same be refused?
2. **A voucher's worth depends on how the price is listed.** At 20%, a voucher for 10.00 leaves 108.00 to pay on an item listed at 100.00 before tax, and 110.00 on one listed at 120.00 with tax. Is that what customers are promised?
3. **A currency with no cents gets through if it isn't the bare code.** 101 in "JPY " (with a space) at 20% comes to 121.20. Should spaces be ignored?
4. **Notes that were already paid are priced again, and nothing settles the difference.** Of three units that cost 20.00 in all, the older routine credited 6.67 each, and the corrected notes are 6.67, 6.66 and 6.67. If the first two were paid the old way, paying the third as printed returns 20.01. The account shows the penny only on the second note. Cash that was rounded by hand isn't made up for either.
5. **`--tax-by-rate` isn't remembered.** Three lines of 0.12 at 20% are charged 0.43 with it. If they're all credited in a later run without it, 0.42 comes back, and the invoice is printed again as 0.42.
6. **The counter may have to explain a refund.** With cash rounding, items of 10.83 and 10.84 that are returned in that order get 10.85 and 10.80, so the dearer one gets less. By rate, a line that was charged 0.59 can get 0.60 back (the last of four lines of 0.50 at 19%). Both come out exactly once everything is returned.
7. **By rate, a Tax step's "credited before" is the by-line figure, which may not be what was credited.** Sell two units of 0.12 on line 1 and one on line 2, at 20%, and return line 2 and then line 1's units, in three notes. The third says of line 1 "less 0.02 credited before", though the second credited it 0.03. The pennies are right. Should it say "by line"?
