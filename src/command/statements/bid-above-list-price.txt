Swap shop for booking
  Price before             12,000.00
  Credit for unbuilt work  -4,200.00
  Cancellation fee            420.00
  New work                  5,000.00
  Price after              13,220.00

Add shop
  Price before        13,220.00
  New work             4,200.00
  Earlier fee waived    -420.00
  Price after         17,000.00

Features
  pages    included
  shop     included
  booking  included

Tasks                   Done     Built    Charge
  design        needed  100%  2,400.00  2,400.00
  content       needed    0%      0.00  1,800.00
  payments      needed  100%  1,800.00  1,800.00
  catalog       needed   50%  1,800.00  3,600.00
  checkout      needed    0%      0.00  2,400.00
  calendar      needed    0%      0.00  3,500.00
  reservations  needed    0%      0.00  1,500.00

Payments
  Received        3,000.00
  Due at Beta     3,111.11
  Due at Launch  10,888.89
  Revised price  17,000.00

If the client stops now, they owe 4,100.00.
