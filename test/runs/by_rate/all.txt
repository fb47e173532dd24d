=== Invoice T6 ===
Ash, 2026-03-02, in GBP, tax rounded by rate

Line  Item    Qty  Price      Rate  Discount   Net   Tax  Total
   1  Sample    1   0.00       20%      0.00  0.00  0.00   0.00
   2  Hook      3   0.14       20%      0.06  0.36  0.07   0.43
   3  Map       1   4.99  incl. 0%      0.75  4.24  0.00   4.24
   4  Stamp     2   0.85    exempt      0.00  1.70  0.00   1.70
      Totals                            0.81  6.30  0.07   6.37

Discount                            On   Off
1. Trade, 15%, not on lines 1, 4  5.41  0.81

Rate     Net   Tax
20%     0.36  0.07
0%      4.24  0.00
exempt  1.70  0.00

Total      6.37
Rounding  -0.02
To pay     6.35

Every figure is the same as the old one.

=== Credit note C1 ===
Ash, 2026-03-05, in GBP, against invoice T6, tax rounded by rate

Line  Item    Qty  Price  Rate  Discount   Net   Tax  Total
   1  Sample    1   0.00   20%      0.00  0.00  0.00   0.00
      Totals                        0.00  0.00  0.00   0.00

Rate   Net   Tax
20%   0.00  0.00

Total      0.00
Rounding   0.00
To refund  0.00

Every figure is the same as the old one.

=== Credit note C2 ===
Ash, 2026-03-06, in GBP, against invoice T6, tax rounded by rate

Line  Item    Qty  Price  Rate  Discount   Net   Tax  Total
   2  Hook      1   0.14   20%      0.02  0.12  0.03   0.15
   2  Hook      1   0.14   20%      0.02  0.12  0.02   0.14
      Totals                        0.04  0.24  0.05   0.29

Rate   Net   Tax
20%   0.24  0.05

Total       0.29
Rounding   +0.01
To refund   0.30

Where the pennies went  Discount   Net    Tax  Total  Why
Line 2, old                 0.02  0.12   0.02   0.14
  Tax by rate                           +0.01  +0.01  20% of 0.24 is 0.048: 0.05, less 0.00 credited before; its own tax is 0.024: 0.03 with a spare cent, not 0.02
Line 2, corrected           0.02  0.12   0.03   0.15
Line 2, old                 0.02  0.12   0.02   0.14
  Tax                                   +0.01  +0.01  20% of 0.24 is 0.048: 0.05, less 0.02 that would have been credited by line
  Tax by rate                           -0.01  -0.01  20% of 0.24 is 0.048: 0.05, less 0.00 credited before; its own tax is 0.024: 0.02 with no spare cent, not 0.03
Line 2, corrected           0.02  0.12   0.02   0.14
Totals, old                 0.04  0.24   0.05   0.29
  Adding up                             -0.01  -0.01  the totals are the sum of the rounded lines
  Tax                                   +0.01  +0.01  follows from the lines
Totals, corrected           0.04  0.24   0.05   0.29

The old lines' taxes came to 0.04, not 0.05.
The old lines' totals came to 0.28, not 0.29.

=== Credit note C3 ===
Ash, 2026-03-07, in GBP, against invoice T6, tax rounded by rate

Line  Item    Qty  Price      Rate  Discount   Net   Tax  Total
   4  Stamp     2   0.85    exempt      0.00  1.70  0.00   1.70
   3  Map       1   4.99  incl. 0%      0.75  4.24  0.00   4.24
   2  Hook      1   0.14       20%      0.02  0.12  0.02   0.14
      Totals                            0.77  6.06  0.02   6.08

Rate     Net   Tax
exempt  1.70  0.00
0%      4.24  0.00
20%     0.12  0.02

Total       6.08
Rounding   -0.03
To refund   6.05

Every figure is the same as the old one.
