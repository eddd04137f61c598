Drop shop, pages
  Price before              8,000.00
  Credit for unbuilt work  -8,000.00
  Cancellation fee            800.00
  Price after                 800.00

Add shop, pages
  Price before           800.00
  New work            10,000.00
  Earlier fee waived    -800.00
  Price after         10,000.00

Features
  pages  included
  shop   included

Tasks               Done  Built    Charge
  design    needed    0%   0.00  2,000.00
  content   needed    0%   0.00  1,500.00
  payments  needed    0%   0.00  1,500.00
  catalog   needed    0%   0.00  3,000.00
  checkout  needed    0%   0.00  2,000.00

Payments
  Received        3,000.00
  Due at Beta     2,800.00
  Due at Launch   4,200.00
  Revised price  10,000.00

If the client stops now, they get back 2,000.00.
