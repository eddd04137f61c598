Drop brand
  Price before              200.00
  Credit for unbuilt work  -100.01
  Cancellation fee           15.00
  Price after               114.99

Features
  brand  abandoned
  print  included

Tasks               Done  Built  Charge
  logo    wasted     50%  33.33   38.33
  colors  canceled    0%   0.00   10.00
  cards   needed      0%   0.00   66.66

Payments
  Received         0.00
  Due at Draft    57.50
  Due at Final    57.49
  Revised price  114.99

If the client stops now, they owe 58.32.
