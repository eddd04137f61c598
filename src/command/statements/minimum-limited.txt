Drop shop
  Price before              8,000.00
  Credit for unbuilt work  -1,360.00
  Cancellation fee            280.00
  Price after               6,920.00

Features
  pages  included
  shop   abandoned

Tasks               Done     Built    Charge
  design    needed  100%  1,600.00  1,600.00
  content   needed    0%      0.00  1,200.00
  payments  wasted  100%  1,200.00  1,200.00
  catalog   wasted   50%  1,200.00  1,320.00
  checkout  wasted   90%  1,440.00  1,600.00

Payments
  Received       3,000.00
  Due at Beta    1,568.00
  Due at Launch  2,352.00
  Revised price  6,920.00

If the client stops now, they owe 2,840.00.
