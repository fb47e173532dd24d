=== Invoice S3 ===
Seeblick Kiosk, 2026-03-02, in CHF

Line  Item    Qty   Price        Rate  Discount     Net    Tax   Total
   1  Desk      1  999.98  incl. 8.1%      0.00  925.05  74.93  999.98
      Totals                               0.00  925.05  74.93  999.98

Rate     Net    Tax
8.1%  925.05  74.93

Total       999.98
Rounding     +0.02
To pay    1,000.00

=== Invoice S4 ===
Seeblick Kiosk, 2026-03-02, in CHF

Line  Item    Qty  Price  Rate  Discount   Net   Tax  Total
   1  Pin       1   0.02  8.1%      0.00  0.02  0.00   0.02
      Totals                        0.00  0.02  0.00   0.02

Rate   Net   Tax
8.1%  0.02  0.00

Total      0.02
Rounding  -0.02
To pay     0.00
