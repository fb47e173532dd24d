=== Invoice R6 ===
Mill Lane Stores, 2026-03-02, in EUR, tax rounded by rate

Line  Item    Qty  Price  Rate  Discount   Net   Tax  Total
   1  Screw     1   0.50   19%      0.00  0.50  0.10   0.60
   2  Nut       1   0.50   19%      0.00  0.50  0.10   0.60
   3  Bolt      1   0.50   19%      0.00  0.50  0.09   0.59
   4  Washer    1   0.50   19%      0.00  0.50  0.09   0.59
      Totals                        0.00  2.00  0.38   2.38

Rate   Net   Tax
19%   2.00  0.38

Where the pennies went  Discount   Net    Tax  Total  Why
Line 1, old                 0.00  0.50   0.10   0.59
  Tax                                          +0.01  19% of 0.50 is 0.095: 0.10, and the older routine rounds net, tax and total separately
Line 1, corrected           0.00  0.50   0.10   0.60
Line 2, old                 0.00  0.50   0.10   0.59
  Tax                                          +0.01  19% of 0.50 is 0.095: 0.10, and the older routine rounds net, tax and total separately
Line 2, corrected           0.00  0.50   0.10   0.60
Line 3, old                 0.00  0.50   0.10   0.59
  Tax                                          +0.01  19% of 0.50 is 0.095: 0.10, and the older routine rounds net, tax and total separately
  Tax by rate                           -0.01  -0.01  19% of 2.00 is 0.38; its own tax is 0.095: 0.09 with no spare cent, not 0.10
Line 3, corrected           0.00  0.50   0.09   0.59
Line 4, old                 0.00  0.50   0.10   0.59
  Tax                                          +0.01  19% of 0.50 is 0.095: 0.10, and the older routine rounds net, tax and total separately
  Tax by rate                           -0.01  -0.01  19% of 2.00 is 0.38; its own tax is 0.095: 0.09 with no spare cent, not 0.10
Line 4, corrected           0.00  0.50   0.09   0.59
Totals, old                 0.00  2.00   0.38   2.38
  Adding up                             +0.02  -0.02  the totals are the sum of the rounded lines
  Tax                                          +0.04  follows from the lines
  Tax by rate                           -0.02  -0.02  follows from the lines
Totals, corrected           0.00  2.00   0.38   2.38

The old lines' taxes came to 0.40, not 0.38.
The old lines' totals came to 2.36, not 2.38.

=== Credit note C1 ===
Mill Lane Stores, 2026-03-09, in EUR, against invoice R6, tax rounded by rate

Line  Item    Qty  Price  Rate  Discount   Net   Tax  Total
   4  Washer    1   0.50   19%      0.00  0.50  0.10   0.60
      Totals                        0.00  0.50  0.10   0.60

Rate   Net   Tax
19%   0.50  0.10

Where the pennies went  Discount   Net   Tax  Total  Why
Line 4, old                 0.00  0.50  0.10   0.59
  Tax                                         +0.01  19% of 0.50 is 0.095: 0.10, and the older routine rounds net, tax and total separately
Line 4, corrected           0.00  0.50  0.10   0.60
Totals, old                 0.00  0.50  0.10   0.59
  Tax                                         +0.01  follows from the lines
Totals, corrected           0.00  0.50  0.10   0.60

=== Credit note C2 ===
Mill Lane Stores, 2026-03-10, in EUR, against invoice R6, tax rounded by rate

Line  Item    Qty  Price  Rate  Discount   Net   Tax  Total
   3  Bolt      1   0.50   19%      0.00  0.50  0.10   0.60
   1  Screw     1   0.50   19%      0.00  0.50  0.09   0.59
      Totals                        0.00  1.00  0.19   1.19

Rate   Net   Tax
19%   1.00  0.19

Where the pennies went  Discount   Net    Tax  Total  Why
Line 3, old                 0.00  0.50   0.10   0.59
  Tax                                          +0.01  19% of 0.50 is 0.095: 0.10, and the older routine rounds net, tax and total separately
Line 3, corrected           0.00  0.50   0.10   0.60
Line 1, old                 0.00  0.50   0.10   0.59
  Tax                                          +0.01  19% of 0.50 is 0.095: 0.10, and the older routine rounds net, tax and total separately
  Tax by rate                           -0.01  -0.01  19% of 1.50 is 0.285: 0.29, less 0.10 credited before; its own tax is 0.095: 0.09 with no spare cent, not 0.10
Line 1, corrected           0.00  0.50   0.09   0.59
Totals, old                 0.00  1.00   0.19   1.19
  Adding up                             +0.01  -0.01  the totals are the sum of the rounded lines
  Tax                                          +0.02  follows from the lines
  Tax by rate                           -0.01  -0.01  follows from the lines
Totals, corrected           0.00  1.00   0.19   1.19

The old lines' taxes came to 0.20, not 0.19.
The old lines' totals came to 1.18, not 1.19.

=== Credit note C3 ===
Mill Lane Stores, 2026-03-11, in EUR, against invoice R6, tax rounded by rate

Line  Item    Qty  Price  Rate  Discount   Net   Tax  Total
   2  Nut       1   0.50   19%      0.00  0.50  0.09   0.59
      Totals                        0.00  0.50  0.09   0.59

Rate   Net   Tax
19%   0.50  0.09

Where the pennies went  Discount   Net    Tax  Total  Why
Line 2, old                 0.00  0.50   0.10   0.59
  Tax                                          +0.01  19% of 0.50 is 0.095: 0.10, and the older routine rounds net, tax and total separately
  Tax by rate                           -0.01  -0.01  19% of 2.00 is 0.38, less 0.29 credited before; its own tax is 0.095: 0.09 with no spare cent, not 0.10
Line 2, corrected           0.00  0.50   0.09   0.59
Totals, old                 0.00  0.50   0.10   0.59
  Tax                                          +0.01  follows from the lines
  Tax by rate                           -0.01  -0.01  follows from the lines
Totals, corrected           0.00  0.50   0.09   0.59
