=== Invoice T2 ===
Ash, 2026-03-02, in EUR

Line  Item    Qty  Price  Rate  Discount    Net   Tax  Total
   1  Mug       3   9.10   19%      0.00  27.30  5.19  32.49
      Totals                        0.00  27.30  5.19  32.49

Rate    Net   Tax
19%   27.30  5.19

Total     32.49
Rounding  +0.01
To pay    32.50

=== Credit note C1 ===
Ash, 2026-03-05, in EUR, against invoice T2

Line  Item    Qty  Price  Rate  Discount   Net   Tax  Total
   1  Mug       1   9.10   19%      0.00  9.10  1.73  10.83
      Totals                        0.00  9.10  1.73  10.83

Rate   Net   Tax
19%   9.10  1.73

Total      10.83
Rounding   +0.02
To refund  10.85

=== Credit note C2 ===
Ash, 2026-03-06, in EUR, against invoice T2

Line  Item    Qty  Price  Rate  Discount   Net   Tax  Total
   1  Mug       1   9.10   19%      0.00  9.10  1.73  10.83
      Totals                        0.00  9.10  1.73  10.83

Rate   Net   Tax
19%   9.10  1.73

Total      10.83
Rounding   -0.03
To refund  10.80

=== Credit note C3 ===
Ash, 2026-03-07, in EUR, against invoice T2

Line  Item    Qty  Price  Rate  Discount   Net   Tax  Total
   1  Mug       1   9.10   19%      0.00  9.10  1.73  10.83
      Totals                        0.00  9.10  1.73  10.83

Rate   Net   Tax
19%   9.10  1.73

Total      10.83
Rounding   +0.02
To refund  10.85
