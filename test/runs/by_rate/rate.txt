=== Invoice R1 ===
Harbour Books, 2026-03-02, in GBP, tax rounded by rate

Line  Item    Qty  Price  Rate  Discount   Net   Tax  Total
   1  Washer    2   0.12   20%      0.00  0.24  0.05   0.29
   2  Nut       1   0.12   20%      0.00  0.12  0.02   0.14
      Totals                        0.00  0.36  0.07   0.43

Rate   Net   Tax
20%   0.36  0.07

Every figure is the same as the old one.

=== Credit note C1 ===
Harbour Books, 2026-03-09, in GBP, against invoice R1, tax rounded by rate

Line  Item    Qty  Price  Rate  Discount   Net   Tax  Total
   2  Nut       1   0.12   20%      0.00  0.12  0.02   0.14
      Totals                        0.00  0.12  0.02   0.14

Rate   Net   Tax
20%   0.12  0.02

Every figure is the same as the old one.

=== Credit note C2 ===
Harbour Books, 2026-03-09, in GBP, against invoice R1, tax rounded by rate

Line  Item    Qty  Price  Rate  Discount   Net   Tax  Total
   1  Washer    1   0.12   20%      0.00  0.12  0.03   0.15
      Totals                        0.00  0.12  0.03   0.15

Rate   Net   Tax
20%   0.12  0.03

Where the pennies went  Discount   Net    Tax  Total  Why
Line 1, old                 0.00  0.12   0.02   0.14
  Tax by rate                           +0.01  +0.01  20% of 0.24 is 0.048: 0.05, less 0.02 credited before; its own tax is 0.024: 0.03 with a spare cent, not 0.02
Line 1, corrected           0.00  0.12   0.03   0.15
Totals, old                 0.00  0.12   0.02   0.14
  Tax by rate                           +0.01  +0.01  follows from the lines
Totals, corrected           0.00  0.12   0.03   0.15

=== Credit note C3 ===
Harbour Books, 2026-03-09, in GBP, against invoice R1, tax rounded by rate

Line  Item    Qty  Price  Rate  Discount   Net   Tax  Total
   1  Washer    1   0.12   20%      0.00  0.12  0.02   0.14
      Totals                        0.00  0.12  0.02   0.14

Rate   Net   Tax
20%   0.12  0.02

Where the pennies went  Discount   Net    Tax  Total  Why
Line 1, old                 0.00  0.12   0.02   0.14
  Tax                                   +0.01  +0.01  20% of 0.24 is 0.048: 0.05, less 0.02 that would have been credited by line
  Tax by rate                           -0.01  -0.01  20% of 0.36 is 0.072: 0.07, less 0.05 credited before; its own tax is 0.024: 0.02 with no spare cent, not 0.03
Line 1, corrected           0.00  0.12   0.02   0.14
Totals, old                 0.00  0.12   0.02   0.14
  Tax                                   +0.01  +0.01  follows from the lines
  Tax by rate                           -0.01  -0.01  follows from the lines
Totals, corrected           0.00  0.12   0.02   0.14
