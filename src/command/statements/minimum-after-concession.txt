Swap shop for booking
  Price before              8,000.00
  Credit for unbuilt work  -2,800.00
  Cancellation fee            280.00
  New work                  5,000.00
  Discount carried over      -700.00
  Agreed concession        -1,780.00
  Price after               8,000.00

Drop booking
  Price before              8,000.00
  Credit for unbuilt work  -2,520.00
  Cancellation fee            575.60
  Price after               6,055.60

Features
  pages    included
  shop     abandoned
  booking  dropped

Tasks                     Done     Built    Charge
  design        needed    100%  1,600.00  1,600.00
  content       needed      0%      0.00  1,200.00
  payments      wasted    100%  1,200.00  1,200.00
  catalog       wasted     50%  1,200.00  1,320.00
  checkout      canceled    0%      0.00    160.00
  calendar      canceled    0%      0.00    500.00
  reservations  canceled    0%      0.00     75.60

Payments
  Received       3,000.00
  Due at Beta    1,222.24
  Due at Launch  1,833.36
  Revised price  6,055.60

Concessions take 53.40 off this price.
If the client stops now, they owe 1,975.60.
