Drop shop
  Price before              8,000.00
  Credit for unbuilt work  -2,800.00
  Cancellation fee            520.00
  Price after               5,720.00

Add shop
  Price before        5,720.00
  New work            3,500.00
  Earlier fee waived   -520.00
  Price after         8,700.00

Drop shop
  Price before              8,700.00
  Credit for unbuilt work  -3,500.00
  Cancellation fee            550.00
  Price after               5,750.00

Features
  pages  included
  shop   abandoned

Tasks                 Done     Built    Charge
  design    needed    100%  1,600.00  1,600.00
  content   needed      0%      0.00  1,200.00
  payments  wasted    100%  1,200.00  1,200.00
  catalog   wasted     50%  1,200.00  1,350.00
  checkout  canceled    0%      0.00    400.00

Payments
  Received       3,000.00
  Due at Beta    1,100.00
  Due at Launch  1,650.00
  Revised price  5,750.00

If the client stops now, they owe 1,670.00.
