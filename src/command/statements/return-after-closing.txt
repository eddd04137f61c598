Drop pages, shop
  Price before              8,000.00
  Credit for unbuilt work  -4,000.00
  Cancellation fee            400.00
  Price after               4,400.00

Add pages
  Price before        4,400.00
  New work            1,500.00
  Earlier fee waived   -120.00
  Price after         5,780.00

Features
  pages  included
  shop   abandoned

Tasks                 Done     Built    Charge
  design    needed    100%  1,600.00  1,600.00
  content   needed      0%      0.00  1,500.00
  payments  wasted    100%  1,200.00  1,200.00
  catalog   wasted     50%  1,200.00  1,320.00
  checkout  canceled    0%      0.00    160.00

Payments
  Received       3,200.00
  Due at Beta      774.00
  Due at Launch  1,806.00
  Revised price  5,780.00

If the client stops now, they owe 1,230.00.
