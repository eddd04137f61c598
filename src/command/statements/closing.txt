Drop pages, shop
  Price before              8,000.00
  Credit for unbuilt work  -4,000.00
  Cancellation fee            400.00
  Price after               4,400.00

Features
  pages  abandoned
  shop   abandoned

Tasks                 Done     Built    Charge
  design    wasted    100%  1,600.00  1,600.00
  content   canceled    0%      0.00    120.00
  payments  wasted    100%  1,200.00  1,200.00
  catalog   wasted     50%  1,200.00  1,320.00
  checkout  canceled    0%      0.00    160.00

Payments
  Received       3,000.00
  Due now        1,400.00
  Revised price  4,400.00

If the client stops now, they owe 1,400.00.
