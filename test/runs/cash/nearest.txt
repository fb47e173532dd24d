=== Invoice S2a ===
Seeblick Kiosk, 2026-03-02, in CHF

Line  Item    Qty  Price        Rate  Discount    Net   Tax  Total
   1  Book      1  10.82  incl. 2.6%      0.00  10.55  0.27  10.82
      Totals                              0.00  10.55  0.27  10.82

Rate    Net   Tax
2.6%  10.55  0.27

Total     10.82
Rounding  -0.02
To pay    10.80

=== Invoice S2b ===
Seeblick Kiosk, 2026-03-02, in CHF

Line  Item    Qty  Price        Rate  Discount    Net   Tax  Total
   1  Book      1  10.83  incl. 2.6%      0.00  10.56  0.27  10.83
      Totals                              0.00  10.56  0.27  10.83

Rate    Net   Tax
2.6%  10.56  0.27

Total     10.83
Rounding  +0.02
To pay    10.85

=== Invoice S2c ===
Seeblick Kiosk, 2026-03-02, in CHF

Line  Item    Qty  Price        Rate  Discount    Net   Tax  Total
   1  Book      1  10.84  incl. 2.6%      0.00  10.57  0.27  10.84
      Totals                              0.00  10.57  0.27  10.84

Rate    Net   Tax
2.6%  10.57  0.27

Total     10.84
Rounding  +0.01
To pay    10.85

=== Invoice S2d ===
Seeblick Kiosk, 2026-03-02, in CHF

Line  Item    Qty  Price        Rate  Discount    Net   Tax  Total
   1  Book      1  10.85  incl. 2.6%      0.00  10.58  0.27  10.85
      Totals                              0.00  10.58  0.27  10.85

Rate    Net   Tax
2.6%  10.58  0.27

Total     10.85
Rounding   0.00
To pay    10.85

=== Invoice S2e ===
Seeblick Kiosk, 2026-03-02, in CHF

Line  Item    Qty  Price        Rate  Discount    Net   Tax  Total
   1  Book      1  10.87  incl. 2.6%      0.00  10.59  0.28  10.87
      Totals                              0.00  10.59  0.28  10.87

Rate    Net   Tax
2.6%  10.59  0.28

Total     10.87
Rounding  -0.02
To pay    10.85
