=== Invoice S5 ===
Seeblick Kiosk, 2026-03-02, in CHF

Line  Item    Qty  Price  Rate  Discount    Net   Tax  Total
   1  Lamp      3  10.00  8.1%      0.00  30.00  2.43  32.43
      Totals                        0.00  30.00  2.43  32.43

Rate    Net   Tax
8.1%  30.00  2.43

Total     32.43
Rounding  +0.02
To pay    32.45

Every figure is the same as the old one.

=== Credit note C1 ===
Seeblick Kiosk, 2026-03-09, in CHF, against invoice S5

Line  Item    Qty  Price  Rate  Discount    Net   Tax  Total
   1  Lamp      3  10.00  8.1%      0.00  30.00  2.43  32.43
      Totals                        0.00  30.00  2.43  32.43

Rate    Net   Tax
8.1%  30.00  2.43

Total      32.43
Rounding   +0.02
To refund  32.45

Every figure is the same as the old one.
