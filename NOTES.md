# Notes

## Open questions
None.

## Rules that must always hold
1. Line discounts add up to the invoice discount exactly.
2. A line that a discount excludes gets none of it.
3. No line is discounted below zero, and each line's share of a discount is less than a cent from exact.
4. The lines of an invoice or a credit note add up to its totals, and a price that includes tax is what the customer pays.
5. Crediting every line, in any number of credit notes, returns exactly the net amount and the tax that were charged at each rate.
6. Credit notes never return more than was charged, and have no negative figure.
7. Every penny of difference from the old figures is traced to one step.
8. The summary by rate has the sum of the lines at each rate, and adds up to the document's totals.
9. A credit note credits its own items, each less than a cent from its proportion of the line's price after discounts.
10. Adding a credit note at the end never changes the earlier ones.
11. In one run, the credit notes printed for an invoice number never return more than that invoice charged.
12. The credit notes that are printed for an invoice are in date order, and none is dated before it.
13. By rate, a group's tax is the tax on its whole amount, rounded once. That's true of the invoice, and of its credit notes so far, taken together. A group is the lines of one rate whose prices include tax, or those of one rate whose prices don't.
14. By line, rules 5 and 6 hold for each line. By rate, they hold for each line's discount and price after discounts, and for each group's tax, net amount and total.
15. Rounding by rate changes no discount and no price after discounts, and nothing at all on an invoice that's rounded by line.
16. With cash rounding, every amount to pay or refund is a multiple of 0.05. It's the document's total plus the rounding that's shown, which is less than 0.05 either way.
17. Rules 5, 6, 10 and 11 hold for the cash too. An invoice's refunds never come to more than its amount to pay, and come to exactly that once every line is credited. No refund is negative, though its rounding may be, and a later note never changes one.
18. Cash rounding changes nothing that's printed but its own table. Without it, there's no table.
19. Every old amount or share that a discount's reason quotes is one that the older routine really gave.
20. An account never lists a discount whose amount and shares are the same in both routines.
21. No document is printed with a blank number, customer or currency.

## Other rules
- A fixed discount that's more than its lines have left is refused.
- An exempt line bears no tax, and shares in discounts unless they exclude it.
- A discount comes off prices as they're listed: off the gross where a price includes tax, and off the net elsewhere. So at 20%, a voucher for 10.00 saves from 10.00 to 12.00, and the Discount column can mix gross and net amounts.
- Credit notes that were already paid are priced again, and the account shows how each differs. No note is made to settle the difference.
- A percentage has up to four decimal places. It's rounded once for the invoice, and then spread.
- A `tax_rounding` of null refuses the file, like any other value but "line" and "rate".
- Groups go by the rate and not the category, so two categories at one rate are rounded together.
- Cash rounding goes by the corrected totals, on credit notes that were already paid too. What was rounded by hand at the time isn't known, and isn't made up for.
- Tax rates are those of the invoice's date, on its credit notes too.
- Of the credit notes that are out of date order, the refusal names the first. If that one is dated before both its invoice and the note ahead of it, the reason is the invoice.
- A currency that's refused is spelled as the file spells it, without the white space around it. Only the code is refused, so "Yen" and "J PY" are labels.
- An invoice is refused for an unknown field, a date in the year 0000, a line number that isn't on it, a credit note number that's listed twice, or a credit for more units than are left.
- Nothing is printed for a file that's refused, and the other files are still done. It doesn't use up its invoice number.
- Invoice numbers and credit note numbers are compared exactly, spaces and control characters included, so A1 and a1 differ. Different invoices may share a credit note number.
- A reason says that totals follow from the lines only if they moved by just the lines' sum. Where neither that nor a percentage's working explains a discount's step, "it shifts the old totals, which are rounded on their own".
- If the older routine gave a share where the corrected lines have nothing left, the reason begins "its share of 0.00 is 0.00". If it gave nothing for a fixed discount, the lines' reasons quote that, and the totals' doesn't.
- If a line's Tax step moves its net amount and tax by other than it moves its total, the reason ends with ", and the older routine rounds net, tax and total separately". No other row's reason says so.
- The other steps keep their pennies by rate, and lead to the by-line figures. They keep their reasons too, except that a Tax step says ", less … that would have been credited by line", even if just that was credited. Tax by rate is listed only where it moves something, and in the totals it "follows from the lines".
- On a line, Tax by rate gives the group's working, the line's own exact tax, what it got and its by-line tax. The working has ", less … credited before" just if an earlier note has an item in that group, even if that's 0.00.
- A line whose steps cancel out is still shown in the account.
- If the old figures for a document come to more than 10^16, as they can once an old line is below zero, the file is refused. So it is if a discount's old amount and shares do, or the figures after any step. `--documents-only` still prints it.
