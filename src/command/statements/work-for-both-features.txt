Swap shop for booking
  Price before              8,000.00
  Credit for unbuilt work  -4,000.00
  Cancellation fee            400.00
  New work                  5,000.00
  Discount carried over    -1,000.00
  Price after               8,400.00

Drop booking
  Price before              8,400.00
  Credit for unbuilt work  -4,480.00
  Cancellation fee            448.00
  Price after               4,368.00

Features
  pages    included
  shop     abandoned
  booking  abandoned

Tasks                     Done   Built    Charge
  design        needed      0%    0.00  1,600.00
  content       needed      0%    0.00  1,200.00
  payments      wasted     60%  720.00    768.00
  catalog       canceled    0%    0.00    240.00
  checkout      canceled    0%    0.00    160.00
  calendar      canceled    0%    0.00    280.00
  reservations  canceled    0%    0.00    120.00

Payments
  Received            0.00
  Due at Deposit  1,638.00
  Due at Beta     1,092.00
  Due at Launch   1,638.00
  Revised price   4,368.00

If the client stops now, they owe 1,848.00.
