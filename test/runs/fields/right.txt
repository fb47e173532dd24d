=== Invoice B1 ===
Harbour Books, 2026-03-02, in GBP

Line  Item    Qty  Price  Rate  Discount    Net   Tax  Total
   1  Lamp      1  12.00   20%      0.00  12.00  2.40  14.40
      Totals                        0.00  12.00  2.40  14.40

Rate    Net   Tax
20%   12.00  2.40

Every figure is the same as the old one.

=== Credit note C1 ===
Harbour Books, 2026-03-09, in GBP, against invoice B1

Line  Item    Qty  Price  Rate  Discount    Net   Tax  Total
   1  Lamp      1  12.00   20%      0.00  12.00  2.40  14.40
      Totals                        0.00  12.00  2.40  14.40

Rate    Net   Tax
20%   12.00  2.40

Every figure is the same as the old one.
