Drop shop
  Price before              8,000.00
  Credit for unbuilt work  -2,800.00
  Cancellation fee            280.00
  Price after               5,480.00

Features
  pages  included
  shop   abandoned

Tasks                 Done     Built    Charge
  design    needed    100%  1,600.00  1,600.00
  content   needed      0%      0.00  1,200.00
  payments  wasted    100%  1,200.00  1,200.00
  catalog   wasted     50%  1,200.00  1,320.00
  checkout  canceled    0%      0.00    160.00

Payments
  Received           3,000.00
  Due at Pages live    500.00
  Due at Balance     1,980.00
  Revised price      5,480.00

If the client stops now, they owe 1,400.00.
