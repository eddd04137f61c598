Swap shop for booking
  Price before              8,000.00
  Credit for unbuilt work  -2,800.00
  Cancellation fee            280.00
  New work                  5,000.00
  Discount carried over      -700.00
  Agreed concession        -1,780.00
  Price after               8,000.00

Swap booking for members
  Price before              8,000.00
  Credit for unbuilt work  -1,638.00
  Cancellation fee            163.80
  New work                  4,000.00
  Discount carried over      -455.00
  Price after              10,070.80

Features
  pages    included
  shop     abandoned
  booking  abandoned
  members  included

Tasks                     Done     Built    Charge
  design        needed    100%  1,600.00  1,600.00
  content       needed      0%      0.00  1,200.00
  payments      wasted    100%  1,200.00  1,200.00
  catalog       wasted     50%  1,200.00  1,320.00
  checkout      canceled    0%      0.00    160.00
  calendar      wasted     50%    882.00    970.20
  reservations  canceled    0%      0.00     75.60
  forum         needed      0%      0.00  3,545.00

Payments
  Received        3,000.00
  Due at Beta     2,828.32
  Due at Launch   4,242.48
  Revised price  10,070.80

Concessions take 738.70 off this price.
If the client stops now, they owe 2,800.30.
