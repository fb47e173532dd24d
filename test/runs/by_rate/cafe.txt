=== Invoice R7 ===
Mill Lane Stores, 2026-03-02, in EUR, tax rounded by rate

Line  Item    Qty  Price       Rate  Discount    Net   Tax  Total
   1  Coffee    3   2.35  incl. 10%      0.71   5.77  0.57   6.34
   2  Cake      2   4.15  incl. 10%      0.83   6.79  0.68   7.47
   3  Tea       1   2.05  incl. 10%      0.20   1.68  0.17   1.85
   4  Beans     1   8.90       5.5%      0.00   8.90  0.49   9.39
      Totals                             1.74  23.14  1.91  25.05

Discount                           On   Off
1. Loyalty, 10%, not on line 4  17.40  1.74

Rate    Net   Tax
10%   14.24  1.42
5.5%   8.90  0.49

Where the pennies went  Discount    Net    Tax  Total  Why
Line 1, old                 0.71   5.76   0.58   6.34
  Tax by rate                     +0.01  -0.01         10% included in 15.66 is 1.4236...: 1.42; its own tax is 0.5763...: 0.57 with no spare cent, not 0.58
Line 1, corrected           0.71   5.77   0.57   6.34
Totals, old                 1.74  23.14   1.91  25.05
  Adding up                       -0.01  +0.01         the totals are the sum of the rounded lines
  Tax by rate                     +0.01  -0.01         follows from the lines
Totals, corrected           1.74  23.14   1.91  25.05

The old lines' net amounts came to 23.13, not 23.14.
The old lines' taxes came to 1.92, not 1.91.

=== Credit note C1 ===
Mill Lane Stores, 2026-03-09, in EUR, against invoice R7, tax rounded by rate

Line  Item    Qty  Price       Rate  Discount    Net   Tax  Total
   1  Coffee    1   2.35  incl. 10%      0.24   1.92  0.19   2.11
   4  Beans     1   8.90       5.5%      0.00   8.90  0.49   9.39
      Totals                             0.24  10.82  0.68  11.50

Rate   Net   Tax
10%   1.92  0.19
5.5%  8.90  0.49

Every figure is the same as the old one.

=== Credit note C2 ===
Mill Lane Stores, 2026-03-16, in EUR, against invoice R7, tax rounded by rate

Line  Item    Qty  Price       Rate  Discount    Net   Tax  Total
   1  Coffee    2   2.35  incl. 10%      0.47   3.85  0.38   4.23
   2  Cake      2   4.15  incl. 10%      0.83   6.79  0.68   7.47
   3  Tea       1   2.05  incl. 10%      0.20   1.68  0.17   1.85
      Totals                             1.50  12.32  1.23  13.55

Rate    Net   Tax
10%   12.32  1.23

Where the pennies went  Discount    Net    Tax  Total  Why
Line 1, old                 0.47   3.85   0.38   4.23
  Tax                             -0.01  +0.01         10% included in 6.34 is 0.5763...: 0.58, less 0.19 that would have been credited by line
  Tax by rate                     +0.01  -0.01         10% included in 15.66 is 1.4236...: 1.42, less 0.19 credited before; its own tax is 0.3845...: 0.38 with no spare cent, not 0.39
Line 1, corrected           0.47   3.85   0.38   4.23
Totals, old                 1.50  12.32   1.23  13.55
  Tax                             -0.01  +0.01         follows from the lines
  Tax by rate                     +0.01  -0.01         follows from the lines
Totals, corrected           1.50  12.32   1.23  13.55
