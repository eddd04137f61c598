Swap shop for booking
  Price before              8,000.00
  Credit for unbuilt work  -2,800.00
  Cancellation fee            280.00
  New work                  5,000.00
  Discount carried over      -700.00
  Price after               9,780.00

Drop booking
  Price before              9,780.00
  Credit for unbuilt work  -4,300.00
  Cancellation fee            430.00
  Price after               5,910.00

Features
  pages    included
  shop     abandoned
  booking  dropped

Tasks                     Done     Built    Charge
  design        needed    100%  1,600.00  1,600.00
  content       needed      0%      0.00  1,200.00
  payments      wasted    100%  1,200.00  1,200.00
  catalog       wasted     50%  1,200.00  1,320.00
  checkout      canceled    0%      0.00    160.00
  calendar      canceled    0%      0.00    301.00
  reservations  canceled    0%      0.00    129.00

Payments
  Received       3,000.00
  Due at Beta    1,164.00
  Due at Launch  1,746.00
  Revised price  5,910.00

If the client stops now, they owe 1,830.00.
