Drop shop
  Price before              8,000.00
  Credit for unbuilt work  -2,800.00
  Cancellation fee            520.00
  Agreed concession          -260.00
  Price after               5,460.00

Features
  pages  included
  shop   abandoned

Tasks                 Done     Built    Charge
  design    needed    100%  1,600.00  1,600.00
  content   needed      0%      0.00  1,200.00
  payments  wasted    100%  1,200.00  1,200.00
  catalog   wasted     50%  1,200.00  1,260.00
  checkout  canceled    0%      0.00    200.00

Payments
  Received       3,000.00
  Due at Beta      984.00
  Due at Launch  1,476.00
  Revised price  5,460.00

Concessions take 260.00 off this price.
If the client stops now, they owe 1,380.00.
