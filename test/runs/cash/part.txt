=== Invoice S6 ===
Seeblick Kiosk, 2026-03-02, in CHF

Line  Item    Qty  Price    Rate  Discount    Net   Tax  Total
   1  Mug       2   5.00    8.1%      0.34   9.66  0.78  10.44
   2  Tea       1  10.00    2.6%      0.33   9.67  0.25   9.92
   3  Stamps    1  10.00  exempt      0.33   9.67  0.00   9.67
      Totals                          1.00  29.00  1.03  30.03

Discount       On   Off
1. Voucher  30.00  1.00

Rate     Net   Tax
8.1%    9.66  0.78
2.6%    9.67  0.25
exempt  9.67  0.00

Total     30.03
Rounding  +0.02
To pay    30.05

Where the pennies went  Discount    Net   Tax  Total  Why
Line 1, old                 0.33   9.67  0.78  10.45
  Discount 1, Voucher      +0.01  -0.01        -0.01  its share of 1.00 is 0.3333...: 0.34 with a spare cent, not 0.33
Line 1, corrected           0.34   9.66  0.78  10.44

The old lines' discounts came to 0.99, not 1.00.
The old lines' net amounts came to 29.01, not 29.00.
The old lines' totals came to 30.04, not 30.03.

=== Credit note C1 ===
Seeblick Kiosk, 2026-03-09, in CHF, against invoice S6

Line  Item    Qty  Price  Rate  Discount   Net   Tax  Total
   1  Mug       1   5.00  8.1%      0.17  4.83  0.39   5.22
      Totals                        0.17  4.83  0.39   5.22

Rate   Net   Tax
8.1%  4.83  0.39

Total       5.22
Rounding   -0.02
To refund   5.20

Every figure is the same as the old one.
