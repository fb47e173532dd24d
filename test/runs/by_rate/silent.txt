=== Invoice R2 ===
Mill Lane Stores, 2026-03-02, in GBP, tax rounded by rate

Line  Item    Qty  Price  Rate  Discount   Net   Tax  Total
   1  Clip      1   0.12   20%      0.00  0.12  0.03   0.15
   2  Pin       1   0.12   20%      0.00  0.12  0.02   0.14
   3  Tack      1   0.12   20%      0.00  0.12  0.02   0.14
      Totals                        0.00  0.36  0.07   0.43

Rate   Net   Tax
20%   0.36  0.07

=== Invoice R3 ===
Mill Lane Stores, 2026-03-02, in GBP

Line  Item    Qty  Price  Rate  Discount   Net   Tax  Total
   1  Clip      1   0.12   20%      0.00  0.12  0.02   0.14
   2  Pin       1   0.12   20%      0.00  0.12  0.02   0.14
   3  Tack      1   0.12   20%      0.00  0.12  0.02   0.14
      Totals                        0.00  0.36  0.06   0.42

Rate   Net   Tax
20%   0.36  0.06
