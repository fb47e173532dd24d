=== Invoice S3 ===
Harbour Books, 2026-03-02, in GBP

Line  Item       Qty  Price      Rate  Discount    Net   Tax  Total
   1  Desk lamp    3   8.23       20%     10.78  13.91  2.78  16.69
   2  Firewood     2   3.70  incl. 5%      3.23   3.97  0.20   4.17
   3  Atlas        1  13.62        0%      1.70  11.92  0.00  11.92
      Totals                              15.71  29.80  2.98  32.78

Discount                      On    Off
1. Trade, 12.5%            45.71   5.71
2. Voucher, not on line 3  28.08  10.00

Rate    Net   Tax
20%   13.91  2.78
5%     3.97  0.20
0%    11.92  0.00

Where the pennies went  Discount    Net   Tax  Total  Why
Line 1, old                10.77  13.92  2.78  16.70
  Discount 2, Voucher      +0.01  -0.01        -0.01  its share of 10.00 is 7.6958...: 7.70 with a spare cent, not 7.69
Line 1, corrected          10.78  13.91  2.78  16.69
Line 2, old                 3.23   3.97  0.20   4.17
  Discount 1, Trade        +0.01  -0.01        -0.01  its share of 5.71 is 0.9243...: 0.93 with a spare cent, not 0.92
  Discount 2, Voucher      -0.01  +0.01        +0.01  its share of 10.00 is 2.3041...: 2.30 with no spare cent, not 2.31
Line 2, corrected           3.23   3.97  0.20   4.17

The old lines' discounts came to 15.70, not 15.71.
The old lines' net amounts came to 29.81, not 29.80.
The old lines' totals came to 32.79, not 32.78.

=== Credit note C1 ===
Harbour Books, 2026-03-09, in GBP, against invoice S3

Line  Item       Qty  Price      Rate  Discount    Net   Tax  Total
   1  Desk lamp    2   8.23       20%      7.19   9.27  1.85  11.12
   2  Firewood     2   3.70  incl. 5%      3.23   3.97  0.20   4.17
      Totals                              10.42  13.24  2.05  15.29

Rate   Net   Tax
20%   9.27  1.85
5%    3.97  0.20

Where the pennies went  Discount    Net    Tax  Total  Why
Line 1, old                 7.18   9.28   1.86  11.14
  Discount 2, Voucher      +0.01  -0.01  -0.01  -0.02  its share of 10.00 is 7.6958...: 7.70 with a spare cent, not 7.69
Line 1, corrected           7.19   9.27   1.85  11.12
Line 2, old                 3.23   3.97   0.20   4.17
  Discount 1, Trade        +0.01  -0.01         -0.01  its share of 5.71 is 0.9243...: 0.93 with a spare cent, not 0.92
  Discount 2, Voucher      -0.01  +0.01         +0.01  its share of 10.00 is 2.3041...: 2.30 with no spare cent, not 2.31
Line 2, corrected           3.23   3.97   0.20   4.17
Totals, old                10.41  13.25   2.05  15.31
  Discount 1, Trade        +0.01  -0.01         -0.01  follows from the lines
  Discount 2, Voucher                           -0.01  it shifts the old totals, which are rounded on their own
Totals, corrected          10.42  13.24   2.05  15.29

The old lines' taxes came to 2.06, not 2.05.
