=== Invoice S1 ===
Harbour Books, 2026-03-02, in GBP

Line  Item      Qty  Price  Rate  Discount   Net   Tax  Total
   1  Notebook    1   4.70   20%      1.36  3.34  0.67   4.01
      Totals                          1.36  3.34  0.67   4.01

Discount        On   Off
1. Trade, 5%  4.70  0.24
2. Sale, 25%  4.46  1.12

Rate   Net   Tax
20%   3.34  0.67

Where the pennies went  Discount    Net   Tax  Total  Why
Line 1, old                 1.35   3.35  0.67   4.02
  Discount 1, Trade        +0.01  -0.01        -0.01  its share of 0.24 is 0.24: 0.24 with no spare cent, not 0.23
Line 1, corrected           1.36   3.34  0.67   4.01
Totals, old                 1.35   3.35  0.67   4.02
  Discount 1, Trade        +0.01  -0.01        -0.01  5% of 4.70 is 0.235: 0.24 off, not 0.23
Totals, corrected           1.36   3.34  0.67   4.01
