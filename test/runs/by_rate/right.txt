=== Invoice R4 ===
Mill Lane Stores, 2026-03-02, in GBP, tax rounded by rate

Line  Item    Qty  Price  Rate  Discount    Net   Tax  Total
   1  Lamp      1  10.00   20%      0.00  10.00  2.00  12.00
      Totals                        0.00  10.00  2.00  12.00

Rate    Net   Tax
20%   10.00  2.00

Every figure is the same as the old one.

=== Credit note C1 ===
Mill Lane Stores, 2026-03-09, in GBP, against invoice R4, tax rounded by rate

Line  Item    Qty  Price  Rate  Discount    Net   Tax  Total
   1  Lamp      1  10.00   20%      0.00  10.00  2.00  12.00
      Totals                        0.00  10.00  2.00  12.00

Rate    Net   Tax
20%   10.00  2.00

Every figure is the same as the old one.
