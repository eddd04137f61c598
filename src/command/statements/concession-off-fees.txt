Swap shop for booking
  Price before              8,000.00
  Credit for unbuilt work  -2,800.00
  Cancellation fee            280.00
  New work                  5,000.00
  Discount carried over      -700.00
  Agreed concession        -4,479.99
  Price after               5,300.01

Features
  pages    included
  shop     abandoned
  booking  included

Tasks                     Done     Built    Charge
  design        needed    100%  1,600.00  1,600.00
  content       needed      0%      0.00  1,200.00
  payments      reusable  100%  1,200.00  1,200.00
  catalog       wasted     50%  1,200.00  1,242.86
  checkout      canceled    0%      0.00     57.15
  calendar      needed      0%      0.00      0.00
  reservations  needed      0%      0.00      0.00

Payments
  Received       3,000.00
  Due at Beta      920.00
  Due at Launch  1,380.01
  Revised price  5,300.01

Concessions take 4,479.99 off this price.
If the client stops now, they owe 1,220.01.
