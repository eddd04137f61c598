Drop shop
  Price before              8,000.00
  Credit for unbuilt work  -5,200.00
  Cancellation fee            520.00
  Price after               3,320.00

Renegotiate
  Price before       3,320.00
  Agreed concession   -320.00
  Price after        3,000.00

Add shop
  Price before        3,000.00
  New work            6,500.00
  Earlier fee waived   -200.00
  Price after         9,300.00

Features
  pages  included
  shop   included

Tasks               Done  Built    Charge
  design    needed    0%   0.00  1,600.00
  content   needed    0%   0.00  1,200.00
  payments  needed    0%   0.00  1,500.00
  catalog   needed    0%   0.00  3,000.00
  checkout  needed    0%   0.00  2,000.00

Payments
  Received           4,000.00
  Due at Beta        2,192.00
  Due at Pages live    500.00
  Due at Launch      3,288.00
  Refunded            -680.00
  Revised price      9,300.00

If the client stops now, they get back 2,390.00.
