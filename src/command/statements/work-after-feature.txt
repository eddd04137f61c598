Drop shop
  Price before              8,000.00
  Credit for unbuilt work  -5,200.00
  Cancellation fee            520.00
  Price after               3,320.00

Drop pages
  Price before              3,320.00
  Credit for unbuilt work  -1,200.00
  Cancellation fee            120.00
  Price after               2,240.00

Features
  pages  abandoned
  shop   dropped

Tasks                 Done     Built    Charge
  design    wasted    100%  1,600.00  1,600.00
  content   canceled    0%      0.00    120.00
  payments  canceled    0%      0.00    120.00
  catalog   canceled    0%      0.00    240.00
  checkout  canceled    0%      0.00    160.00

Payments
  Received           0.00
  Due now        2,240.00
  Revised price  2,240.00

If the client stops now, they owe 2,240.00.
