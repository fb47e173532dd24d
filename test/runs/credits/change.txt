=== Invoice T3 ===
Ash, 2020-12-31, in EUR

Line  Item    Qty   Price      Rate  Discount     Net    Tax   Total
   1  Lamp      2  100.00       16%      0.00  200.00  32.00  232.00
   2  Book      1   10.50  incl. 5%      0.00   10.00   0.50   10.50
      Totals                             0.00  210.00  32.50  242.50

Rate     Net    Tax
16%   200.00  32.00
5%     10.00   0.50

Every figure is the same as the old one.

=== Credit note C1 ===
Ash, 2021-01-01, in EUR, against invoice T3

Line  Item    Qty   Price  Rate  Discount     Net    Tax   Total
   1  Lamp      1  100.00   16%      0.00  100.00  16.00  116.00
      Totals                         0.00  100.00  16.00  116.00

Rate     Net    Tax
16%   100.00  16.00

Every figure is the same as the old one.

=== Credit note C2 ===
Ash, 2062-01-01, in EUR, against invoice T3

Line  Item    Qty   Price      Rate  Discount     Net    Tax   Total
   2  Book      1   10.50  incl. 5%      0.00   10.00   0.50   10.50
   1  Lamp      1  100.00       16%      0.00  100.00  16.00  116.00
      Totals                             0.00  110.00  16.50  126.50

Rate     Net    Tax
5%     10.00   0.50
16%   100.00  16.00

Every figure is the same as the old one.
