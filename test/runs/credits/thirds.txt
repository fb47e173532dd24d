=== Invoice T1 ===
Ash, 2026-03-02, in GBP

Line  Item    Qty  Price  Rate  Discount    Net   Tax  Total
   1  Bowl      3  10.00   20%     10.00  20.00  4.00  24.00
      Totals                       10.00  20.00  4.00  24.00

Discount       On    Off
1. Voucher  30.00  10.00

Rate    Net   Tax
20%   20.00  4.00

Every figure is the same as the old one.

=== Credit note C1 ===
Ash, 2026-03-05, in GBP, against invoice T1

Line  Item    Qty  Price  Rate  Discount   Net   Tax  Total
   1  Bowl      1  10.00   20%      3.33  6.67  1.33   8.00
      Totals                        3.33  6.67  1.33   8.00

Rate   Net   Tax
20%   6.67  1.33

Every figure is the same as the old one.

=== Credit note C2 ===
Ash, 2026-03-06, in GBP, against invoice T1

Line  Item    Qty  Price  Rate  Discount   Net   Tax  Total
   1  Bowl      1  10.00   20%      3.34  6.66  1.34   8.00
      Totals                        3.34  6.66  1.34   8.00

Rate   Net   Tax
20%   6.66  1.34

Where the pennies went  Discount    Net    Tax  Total  Why
Line 1, old                 3.33   6.67   1.33   8.00
  Part returned            +0.01  -0.01         -0.01  2/3 of 20.00 is 13.3333...: 13.33, less 6.67 credited before
  Tax                                    +0.01  +0.01  20% of 13.33 is 2.666: 2.67, less 1.33 credited before
Line 1, corrected           3.34   6.66   1.34   8.00
Totals, old                 3.33   6.67   1.33   8.00
  Part returned            +0.01  -0.01         -0.01  follows from the lines
  Tax                                    +0.01  +0.01  follows from the lines
Totals, corrected           3.34   6.66   1.34   8.00

=== Credit note C3 ===
Ash, 2026-03-07, in GBP, against invoice T1

Line  Item    Qty  Price  Rate  Discount   Net   Tax  Total
   1  Bowl      1  10.00   20%      3.33  6.67  1.33   8.00
      Totals                        3.33  6.67  1.33   8.00

Rate   Net   Tax
20%   6.67  1.33

Every figure is the same as the old one.
