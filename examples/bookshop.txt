=== Invoice INV-1042 ===
Harbour Books, 2026-03-02, in GBP

Line  Item       Qty  Price      Rate  Discount    Net   Tax  Total
   1  Desk lamp    3  19.99       20%     13.00  46.97  9.39  56.36
   2  Firewood     2   7.35  incl. 5%      3.19  10.96  0.55  11.51
   3  Atlas        1  24.50        0%      5.30  19.20  0.00  19.20
   4  Stamps      10   0.87    exempt      0.91   7.79  0.00   7.79
      Totals                              22.40  84.92  9.94  94.86

Discount                           On    Off
1. Trade, 12.5%, not on line 4  99.17  12.40
2. Voucher                      95.47  10.00

Rate      Net   Tax
20%     46.97  9.39
5%      10.96  0.55
0%      19.20  0.00
exempt   7.79  0.00

Where the pennies went  Discount    Net   Tax  Total  Why
Line 3, old                 5.31  19.19  0.00  19.19
  Discount 2, Voucher      -0.01  +0.01        +0.01  its share of 10.00 is 2.2457...: 2.24 with no spare cent, not 2.25
Line 3, corrected           5.30  19.20  0.00  19.20

The old lines' discounts came to 22.41, not 22.40.
The old lines' net amounts came to 84.91, not 84.92.
The old lines' totals came to 94.85, not 94.86.

=== Credit note CN-7 ===
Harbour Books, 2026-03-09, in GBP, against invoice INV-1042

Line  Item       Qty  Price  Rate  Discount    Net   Tax  Total
   1  Desk lamp    1  19.99   20%      4.33  15.66  3.13  18.79
      Totals                           4.33  15.66  3.13  18.79

Rate    Net   Tax
20%   15.66  3.13

Every figure is the same as the old one.

=== Credit note CN-8 ===
Harbour Books, 2026-03-20, in GBP, against invoice INV-1042

Line  Item       Qty  Price      Rate  Discount    Net   Tax  Total
   1  Desk lamp    1  19.99       20%      4.34  15.65  3.13  18.78
   2  Firewood     1   7.35  incl. 5%      1.59   5.49  0.27   5.76
      Totals                               5.93  21.14  3.40  24.54

Rate    Net   Tax
20%   15.65  3.13
5%     5.49  0.27

Where the pennies went  Discount    Net    Tax  Total  Why
Line 1, old                 4.33  15.66   3.13  18.79
  Part returned            +0.01  -0.01         -0.01  2/3 of 46.97 is 31.3133...: 31.31, less 15.66 credited before
Line 1, corrected           4.34  15.65   3.13  18.78
Line 2, old                 1.60   5.48   0.27   5.75
  Part returned            -0.01  +0.01         +0.01  1/2 of 11.51 is 5.755: 5.76
Line 2, corrected           1.59   5.49   0.27   5.76
Totals, old                 5.93  21.14   3.41  24.54
  Part returned                          -0.01         it shifts the old totals, which are rounded on their own
Totals, corrected           5.93  21.14   3.40  24.54

The old lines' taxes came to 3.40, not 3.41.
