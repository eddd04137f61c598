Drop shop
  Price before              8,000.00
  Credit for unbuilt work  -2,800.00
  Cancellation fee            280.00
  Agreed concession          -180.00
  Price after               5,300.00

Add shop
  Price before        5,300.00
  New work            3,500.00
  Earlier fee waived   -100.00
  Price after         8,700.00

Features
  pages  included
  shop   included

Tasks               Done     Built    Charge
  design    needed  100%  1,600.00  1,600.00
  content   needed    0%      0.00  1,200.00
  payments  needed  100%  1,200.00  1,200.00
  catalog   needed   50%  1,200.00  2,700.00
  checkout  needed    0%      0.00  2,000.00

Payments
  Received       3,000.00
  Due at Beta    2,280.00
  Due at Launch  3,420.00
  Revised price  8,700.00

If the client stops now, they owe 1,470.00.
