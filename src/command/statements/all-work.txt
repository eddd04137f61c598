Swap shop for booking
  Price before              8,000.00
  Credit for unbuilt work  -2,800.00
  Cancellation fee            280.00
  New work                  5,000.00
  Discount carried over    -1,000.00
  Price after               9,480.00

Features
  pages    included
  shop     abandoned
  booking  included

Tasks                     Done     Built    Charge
  design        needed    100%  1,600.00  1,600.00
  content       needed      0%      0.00  1,200.00
  payments      reusable  100%  1,200.00  1,200.00
  catalog       wasted     50%  1,200.00  1,320.00
  checkout      canceled    0%      0.00    160.00
  calendar      needed      0%      0.00  2,800.00
  reservations  needed      0%      0.00  1,200.00

Payments
  Received       3,000.00
  Due at Beta    2,592.00
  Due at Launch  3,888.00
  Revised price  9,480.00

If the client stops now, they owe 1,800.00.
