=== Invoice R1 ===
Mill Lane Stores, 2026-03-02, in GBP, tax rounded by rate

Line  Item    Qty  Price  Rate  Discount   Net   Tax  Total
   1  Clip      1   0.12   20%      0.00  0.12  0.03   0.15
   2  Pin       1   0.12   20%      0.00  0.12  0.02   0.14
   3  Tack      1   0.12   20%      0.00  0.12  0.02   0.14
      Totals                        0.00  0.36  0.07   0.43

Rate   Net   Tax
20%   0.36  0.07

Where the pennies went  Discount   Net    Tax  Total  Why
Line 1, old                 0.00  0.12   0.02   0.14
  Tax by rate                           +0.01  +0.01  20% of 0.36 is 0.072: 0.07; its own tax is 0.024: 0.03 with a spare cent, not 0.02
Line 1, corrected           0.00  0.12   0.03   0.15
Totals, old                 0.00  0.36   0.07   0.43
  Adding up                             -0.01  -0.01  the totals are the sum of the rounded lines
  Tax by rate                           +0.01  +0.01  follows from the lines
Totals, corrected           0.00  0.36   0.07   0.43

The old lines' taxes came to 0.06, not 0.07.
The old lines' totals came to 0.42, not 0.43.
