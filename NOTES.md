# Notes

## Open questions
- **What if a fixed discount is more than its lines have left?** Giving only part of it would make the line discounts fall short of the invoice discount, so the invoice is refused.
- **Is an "exempt" line the same as an "excluded" one?** They're taken to be different. An exempt line bears no tax and still shares in discounts. An excluded line is one that a discount leaves out.
- **Is tax rounded on each line, or once for the invoice?** On each line, so that the lines add up to the totals. Some tax authorities ask for the other.

## Rules that must always hold
1. Line discounts add up to the invoice discount exactly.
2. A line that a discount excludes gets none of it.
3. No line is discounted below zero, and none gets a cent more or less than its exact share.
4. The lines of an invoice or a credit note add up to its totals, and a price that includes tax is what the customer pays.
5. Crediting every line, in any number of credit notes, returns exactly the amount and the tax that were charged.
6. Credit notes never return more than was charged, and never charge the customer.
7. Every penny of difference from the old figures is traced to one step.
