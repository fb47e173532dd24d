=== Invoice R8 ===
Mill Lane Stores, 2026-03-02, in CHF, tax rounded by rate

Line  Item    Qty  Price  Rate  Discount   Net   Tax  Total
   1  Pencil    4   0.55  8.1%      0.00  2.20  0.18   2.38
   2  Eraser    1   0.80  8.1%      0.00  0.80  0.06   0.86
      Totals                        0.00  3.00  0.24   3.24

Rate   Net   Tax
8.1%  3.00  0.24

=== Credit note C1 ===
Mill Lane Stores, 2026-03-02, in CHF, against invoice R8, tax rounded by rate

Line  Item    Qty  Price  Rate  Discount   Net   Tax  Total
   1  Pencil    1   0.55  8.1%      0.00  0.55  0.05   0.60
   1  Pencil    1   0.55  8.1%      0.00  0.55  0.04   0.59
   1  Pencil    1   0.55  8.1%      0.00  0.55  0.04   0.59
      Totals                        0.00  1.65  0.13   1.78

Rate   Net   Tax
8.1%  1.65  0.13

=== Credit note C2 ===
Mill Lane Stores, 2026-03-03, in CHF, against invoice R8, tax rounded by rate

Line  Item    Qty  Price  Rate  Discount   Net   Tax  Total
   2  Eraser    1   0.80  8.1%      0.00  0.80  0.07   0.87
   1  Pencil    1   0.55  8.1%      0.00  0.55  0.04   0.59
      Totals                        0.00  1.35  0.11   1.46

Rate   Net   Tax
8.1%  1.35  0.11
