# Reviews
The owner has settled every question in the two reviews of 2027-01-06, and their bug is fixed. README.md and NOTES.md say what holds today.

## 2027-01-06, at b275793
**No bug was found.**

### What was tried
All of it was run on the built program.
- **Money.** 6,000 random invoices, by line and by rate, with cash rounding and every unit returned in shuffled parts. They had tied lines, prices from 0.00 up to hundreds of billions, up to 8 stacked discounts from nothing to everything, and dates on both sides of a change of rate. A separate calculation in exact fractions agreed on the shares, the spare cents of discounts, the invoice's tax, what came back and the cash. Each account ran from legacy/billing.py's figures to the printed ones.
- **Odd input.** Numbers with exponents, quotes or too many places; the largest price and quantity; impossible dates; repeated, misspelled and null fields; control characters and wide text; other encodings; and files that were empty, cut short, doubled or inside a list. Each was read rightly or refused with a reason.
- **Runs.** The same file twice and through a link, a folder, a missing file, bad files ahead of good ones, the program's own output as input, and output that was full or closed. Old figures that run away refuse only their own file, and `--documents-only` still prints it.
- **Size.** 100,000 lines, 30,000 credit notes on one line, 1,000 discounts on 10 lines, 50 discounts on 2,000 lines, and 10,000 files in one run. None took over 6 seconds.

### For the owner to decide
README.md or NOTES.md allows each of these, so they aren't counted as bugs. Each was seen, and none gives a warning. The costliest come first.
1. **The same goods can be credited twice.** Files numbered "A1", "A1 " and "A1" with a zero-width space, each for one item of 12.00 and its return, print three credit notes of 12.00 in one run. Separate runs aren't checked against each other at all. Should numbers that look the same be refused?
2. **A voucher's worth depends on how the price is listed.** At 20%, a voucher for 10.00 leaves 108.00 to pay on an item listed at 100.00 before tax, and 110.00 on one listed at 120.00 with tax. Is that what customers are promised?
3. **A currency with no cents gets through if it isn't the bare code.** 101 in "JPY " (with a space) at 20% comes to 121.20. Should spaces be ignored?
4. **Notes that were already paid are priced again, and nothing settles the difference.** Of three units that cost 20.00 in all, the older routine credited 6.67 each, and the corrected notes are 6.67, 6.66 and 6.67. If the first two were paid the old way, paying the third as printed returns 20.01. The account shows the penny only on the second note. Cash that was rounded by hand isn't made up for either.
5. **`--tax-by-rate` isn't remembered.** Three lines of 0.12 at 20% are charged 0.43 with it. If they're all credited in a later run without it, 0.42 comes back, and the invoice is printed again as 0.42.
6. **The counter may have to explain a refund.** With cash rounding, items of 10.83 and 10.84 that are returned in that order get 10.85 and 10.80, so the dearer one gets less. By rate, a line that was charged 0.59 can get 0.60 back (the last of four lines of 0.50 at 19%). Both come out exactly once everything is returned.
7. **By rate, a Tax step's "credited before" is the by-line figure, which may not be what was credited.** Sell two units of 0.12 on line 1 and one on line 2, at 20%, and return line 2 and then line 1's units, in three notes. The third says of line 1 "less 0.02 credited before", though the second credited it 0.03. The pennies are right. Should it say "by line"?

## 2027-01-06, at c058c5a
**One small bug was found.** It's a false reason on a very large credit note. No figure was found to be wrong.

### The bug: a reason blames a later discount where there's none
- **Input.** A GB invoice of 2026-03-02, with 1,000 `standard` lines of 999,999,999.99 each, and one discount of 50%. One credit note returns every line. The prices are within README.md's limit.
- **What it did.** It exits with 0, and the totals in the credit note's account have this row:

      Discount 1, Offer  +5.01  -5.00  -1.00  -6.00  the lines' shares changed, which shifts a later discount

- **The right answer** is a reason that's true. The invoice has only one discount, so no later one can shift. The lines' discounts moved by 5.00, and the other penny is in the old totals, as the foot of the same account shows: "The old lines' discounts came to 499,999,999,990.00, not 499,999,999,989.99." The step and its pennies are right.
- **How likely it is.** It was seen with 500 to 20,000 lines, and only where the prices came to about 100,000,000,000.00 or more. The smallest was 20,000 lines of 4,999,999.99.

### What was tried
This review looked where the last one didn't. All of it was run on the built program or a release.
- **Whether the reasons are true.** The figures that discounts' reasons quote, on 8,000 shop-sized invoices with up to three percentages, were compared with what legacy/billing.py really gives at each discount. Long credit notes near the limit on prices were searched for reasons that can't be true.
- **The release.** It was built from a clean clone as README.md says, and gave the exit code and output of all 22 given cases. It printed the same when moved, through a link, with no environment, in another locale, beside a stray billing.py, and twelve times at once.
- **Files and streams.** Input from a slow pipe, odd file names, closed standard input or error, output to a pipe that doesn't block, and output that hits a size limit partway, which exits with 3. After an interrupt, or with Python killed, the output ended at a whole invoice, and the exit code wasn't 0.
- **Values that cross to Python.** The years 1, 9999 and 10000, categories with a zero byte or an emoji, and the lowest line number. Also malformed `off` and `excludes`, and text that imitates a heading.
- **Sizes together.** The three invoices under "Speed" in README.md took 17, 7 and 18 seconds. 1,000 lines that each have their own discount, with 3,000 credit notes, took 29. 500,000 lines took 24, and about 500 MB.

### For the owner to decide
README.md allows each of these, or doesn't rule it out. Each was seen. The seven above are still open.
1. **With stacked discounts, the account can name a discount that both routines agree on, and quote an old figure that was never given.** Take 5% and then 25% off one item of 4.70. The older routine gives 0.23 and 1.12, and the corrected invoice has 0.24 and 1.12. Yet the account lists only Discount 2, and says "1.12 off, not 1.11". That follows README.md's method, since 1.11 is what the older routine would give once Discount 1 is corrected. But someone who checks it against the old routine will find the penny in Discount 1. Of 2,049 shop-sized invoices with two or three percentages whose account named a discount, 125 named one whose amount and shares were the same in both routines. Should the reason say that its old figure assumes the earlier discounts are corrected?
2. **A blank or a mistyped year gets through without a warning.** An invoice and its credit note are printed with an empty number, customer and currency. A date of 2062 is accepted, and the invoice takes the table's latest rate. If that date is on a credit note, the next note is the one that's refused as out of order. Should blanks be refused?
3. **Without the folder penny.foreign, the exit code is 2,** which README.md gives for a wrong command line. The message does say what's missing. If Python is killed during a run, the code is 101, which README.md doesn't list, and the remaining files aren't done.
