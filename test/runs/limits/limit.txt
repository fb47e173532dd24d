=== Invoice T7 ===
Ash, 2026-03-02, in GBP

Line  Item    Qty               Price  Rate  Discount                   Net                 Tax                 Total
   1  Ship      1  999,999,999,999.99   20%      0.00    999,999,999,999.99  200,000,000,000.00  1,199,999,999,999.99
   2  Flag      1                0.01   20%      0.00                  0.01                0.00                  0.01
      Totals                                     0.00  1,000,000,000,000.00  200,000,000,000.00  1,200,000,000,000.00

Rate                   Net                 Tax
20%   1,000,000,000,000.00  200,000,000,000.00
