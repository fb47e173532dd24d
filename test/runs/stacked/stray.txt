=== Invoice T4 ===
Ash, 2026-03-02, in GBP

Line  Item    Qty  Price  Rate  Discount   Net   Tax  Total
   1  Pen       1  10.00   20%     10.00  0.00  0.00   0.00
   2  Ink       1  10.00   20%     10.00  0.00  0.00   0.00
   3  Pad       1  10.00   20%     10.00  0.00  0.00   0.00
      Totals                       30.00  0.00  0.00   0.00

Discount          On    Off
1. First       30.00  10.00
2. Second      20.00  10.00
3. Third       10.00  10.00
4. Rest, 100%   0.00   0.00

Rate   Net   Tax
20%   0.00  0.00

Where the pennies went  Discount    Net    Tax  Total  Why
Line 1, old                10.00   0.00   0.00   0.00
  Discount 1, First        +0.01  -0.01         -0.01  its share of 10.00 is 3.3333...: 3.34 with a spare cent, not 3.33
  Discount 4, Rest         -0.01  +0.01         +0.01  its share of 0.00 is 0.00: 0.00 with no spare cent, not 0.01
Line 1, corrected          10.00   0.00   0.00   0.00
Line 2, old                10.00   0.00   0.00   0.00
  Discount 2, Second       +0.01  -0.01         -0.01  its share of 10.00 is 3.335: 3.34 with a spare cent, not 3.33
  Discount 4, Rest         -0.01  +0.01         +0.01  its share of 0.00 is 0.00: 0.00 with no spare cent, not 0.01
Line 2, corrected          10.00   0.00   0.00   0.00
Line 3, old                10.00   0.00   0.00   0.00
  Discount 3, Third        +0.01  -0.01         -0.01  its share of 10.00 is 3.34: 3.34 with no spare cent, not 3.33
  Discount 4, Rest         -0.01  +0.01         +0.01  its share of 0.00 is 0.00: 0.00 with no spare cent, not 0.01
Line 3, corrected          10.00   0.00   0.00   0.00
Totals, old                30.03  -0.03   0.00  -0.03
  Discount 3, Third                      -0.01  -0.01  it shifts the old totals, which are rounded on their own
  Discount 4, Rest         -0.03  +0.03  +0.01  +0.04  100% of 0.00 is 0.00: 0.00 off, not 0.03
Totals, corrected          30.00   0.00   0.00   0.00

The old lines' discounts came to 30.00, not 30.03.
The old lines' net amounts came to 0.00, not -0.03.
The old lines' totals came to 0.00, not -0.03.

=== Invoice T5 ===
Ash, 2026-03-02, in GBP

Line  Item    Qty  Price  Rate  Discount   Net   Tax  Total
   1  Pin       1   0.01   20%      0.01  0.00  0.00   0.00
   2  Clip      1   0.01   20%      0.01  0.00  0.00   0.00
   3  Tack      1   0.01   20%      0.01  0.00  0.00   0.00
      Totals                        0.03  0.00  0.00   0.00

Discount     On   Off
1. First   0.03  0.02
2. Second  0.01  0.01

Rate   Net   Tax
20%   0.00  0.00

Where the pennies went  Discount    Net   Tax  Total  Why
Line 3, old                 0.01   0.00  0.00   0.00
  Discount 1, First        -0.01  +0.01        +0.01  its share of 0.02 is 0.0066...: 0.00 with no spare cent, not 0.01
  Discount 2, Second       +0.01  -0.01        -0.01  its share of 0.01 is 0.01: 0.01 with no spare cent, not 0.00
Line 3, corrected           0.01   0.00  0.00   0.00
Totals, old                 0.02   0.01  0.00   0.01
  Discount 2, Second       +0.01  -0.01        -0.01  follows from the lines
Totals, corrected           0.03   0.00  0.00   0.00

The old lines' discounts came to 0.03, not 0.02.
The old lines' net amounts came to 0.00, not 0.01.
The old lines' totals came to 0.00, not 0.01.
