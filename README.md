# Where the Penny Went

Corrects how an invoice spreads discounts over its lines, and traces every penny of difference from the older routine to one step.
