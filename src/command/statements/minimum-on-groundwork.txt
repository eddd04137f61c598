Drop shop
  Price before              8,000.00
  Credit for unbuilt work  -5,200.00
  Cancellation fee            700.50
  Price after               3,500.50

Features
  pages  included
  shop   dropped

Tasks                 Done  Built    Charge
  design    needed      0%   0.00  1,600.00
  content   needed      0%   0.00  1,200.00
  payments  canceled    0%   0.00    300.50
  catalog   canceled    0%   0.00    240.00
  checkout  canceled    0%   0.00    160.00

Payments
  Received       3,000.00
  Due at Beta      200.20
  Due at Launch    300.30
  Revised price  3,500.50

If the client stops now, they get back 1,679.50.
