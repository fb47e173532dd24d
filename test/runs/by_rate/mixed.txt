=== Invoice R5 ===
Mill Lane Stores, 2026-03-02, in GBP, tax rounded by rate

Line  Item    Qty  Price       Rate  Discount    Net   Tax  Total
   1  Rope      1   1.01        20%      0.00   1.01  0.20   1.21
   2  Mug       1   1.04  incl. 20%      0.00   0.86  0.18   1.04
   3  Hook      1   1.02        20%      0.00   1.02  0.21   1.23
   4  Stamps    2   0.87     exempt      0.00   1.74  0.00   1.74
   5  Jug       1   2.06  incl. 20%      0.00   1.72  0.34   2.06
   6  Logs      1   3.28         5%      0.00   3.28  0.16   3.44
   7  Latch     1   1.01        20%      0.00   1.01  0.20   1.21
      Totals                             0.00  10.64  1.29  11.93

Rate     Net   Tax
20%     5.62  1.13
exempt  1.74  0.00
5%      3.28  0.16
