=== Invoice E1 ===
Harbour Books, 2026-03-02, in GBP

Line  Item    Qty  Price       Rate  Discount    Net   Tax  Total
   1  Stamps   10   0.87     exempt      0.00   8.70  0.00   8.70
   2  Card      1   2.40  incl. 20%      0.00   2.00  0.40   2.40
      Totals                             0.00  10.70  0.40  11.10

Rate     Net   Tax
exempt  8.70  0.00
20%     2.00  0.40
