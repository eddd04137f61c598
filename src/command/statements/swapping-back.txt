Swap shop for booking
  Price before              8,000.00
  Credit for unbuilt work  -2,800.00
  Cancellation fee            280.00
  New work                  5,000.00
  Discount carried over      -700.00
  Price after               9,780.00

Swap booking for shop
  Price before              9,780.00
  Credit for unbuilt work  -4,300.00
  Cancellation fee            430.00
  New work                  3,500.00
  Discount carried over      -490.00
  Earlier fee waived         -280.00
  Price after               8,640.00

Features
  pages    included
  shop     included
  booking  dropped

Tasks                     Done     Built    Charge
  design        needed    100%  1,600.00  1,600.00
  content       needed      0%      0.00  1,200.00
  payments      needed    100%  1,200.00  1,200.00
  catalog       needed     50%  1,200.00  2,490.00
  checkout      needed      0%      0.00  1,720.00
  calendar      canceled    0%      0.00    301.00
  reservations  canceled    0%      0.00    129.00

Payments
  Received       3,000.00
  Due at Beta    2,256.00
  Due at Launch  3,384.00
  Revised price  8,640.00

If the client stops now, they owe 1,851.00.
