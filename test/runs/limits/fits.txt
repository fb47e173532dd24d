=== Invoice T8 ===
Ash, 2026-03-02, in GBP

Line  Item    Qty  Price  Rate  Discount   Net   Tax  Total
   1  Lamp      1  10.00   20%     10.00  0.00  0.00   0.00
   2  Shade     1   5.00   20%      0.50  4.50  0.90   5.40
      Totals                       10.50  4.50  0.90   5.40

Discount                      On   Off
1. Trade, 10%              15.00  1.50
2. Voucher, not on line 2   9.00  9.00

Rate   Net   Tax
20%   4.50  0.90

Every figure is the same as the old one.
