=== Invoice Y3 ===
Harbour Books, 2026-03-02, in Yen

Line  Item    Qty   Price  Rate  Discount     Net    Tax   Total
   1  Fan       1  101.00   20%      0.00  101.00  20.20  121.20
      Totals                         0.00  101.00  20.20  121.20

Rate     Net    Tax
20%   101.00  20.20
