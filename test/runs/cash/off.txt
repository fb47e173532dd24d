=== Invoice S11 ===
Seeblick Kiosk, 2026-03-02, in CHF

Line  Item    Qty  Price  Rate  Discount    Net   Tax  Total
   1  Lamp      1  10.00  8.1%      0.00  10.00  0.81  10.81
      Totals                        0.00  10.00  0.81  10.81

Rate    Net   Tax
8.1%  10.00  0.81

=== Invoice S12 ===
Seeblick Kiosk, 2026-03-02, in CHF

Line  Item    Qty  Price  Rate  Discount    Net   Tax  Total
   1  Lamp      1  10.00  8.1%      0.00  10.00  0.81  10.81
      Totals                        0.00  10.00  0.81  10.81

Rate    Net   Tax
8.1%  10.00  0.81
