=== Invoice S2 ===
Harbour Books, 2026-03-02, in GBP

Line  Item    Qty  Price  Rate  Discount   Net   Tax  Total
   1  Pin       1   0.01   20%      0.01  0.00  0.00   0.00
   2  Clip      1   0.01   20%      0.01  0.00  0.00   0.00
   3  Tack      1   0.01   20%      0.01  0.00  0.00   0.00
      Totals                        0.03  0.00  0.00   0.00

Discount         On   Off
1. Voucher     0.03  0.02
2. Gift, 100%  0.01  0.01

Rate   Net   Tax
20%   0.00  0.00

Where the pennies went  Discount    Net   Tax  Total  Why
Line 3, old                 0.01   0.00  0.00   0.00
  Discount 1, Voucher      -0.01  +0.01        +0.01  its share of 0.02 is 0.0066...: 0.00 with no spare cent, not 0.01
  Discount 2, Gift         +0.01  -0.01        -0.01  its share of 0.01 is 0.01: 0.01 with no spare cent, not 0.00
Line 3, corrected           0.01   0.00  0.00   0.00
Totals, old                 0.02   0.01  0.00   0.01
  Discount 2, Gift         +0.01  -0.01        -0.01  100% of 0.01 is 0.01: 0.01 off, not 0.00
Totals, corrected           0.03   0.00  0.00   0.00

The old lines' discounts came to 0.03, not 0.02.
The old lines' net amounts came to 0.00, not 0.01.
The old lines' totals came to 0.00, not 0.01.
