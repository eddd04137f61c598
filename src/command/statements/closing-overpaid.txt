Drop pages, shop
  Price before              8,000.00
  Credit for unbuilt work  -8,000.00
  Cancellation fee            800.00
  Price after                 800.00

Features
  pages  dropped
  shop   dropped

Tasks                 Done  Built  Charge
  design    canceled    0%   0.00  160.00
  content   canceled    0%   0.00  120.00
  payments  canceled    0%   0.00  120.00
  catalog   canceled    0%   0.00  240.00
  checkout  canceled    0%   0.00  160.00

Payments
  Received        3,000.00
  Refund due     -2,200.00
  Revised price     800.00

If the client stops now, they get back 2,200.00.
