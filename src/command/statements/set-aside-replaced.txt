Drop shop
  Price before              8,000.00
  Credit for unbuilt work  -5,200.00
  Cancellation fee            520.00
  Price after               3,320.00

Renegotiate
  Price before  3,320.00
  Price after   3,320.00

Add booking
  Price before        3,320.00
  New work            6,500.00
  Earlier fee waived   -120.00
  Price after         9,700.00

Features
  pages    included
  shop     dropped
  booking  included

Tasks                     Done  Built    Charge
  design        needed      0%   0.00  1,600.00
  content       needed      0%   0.00  1,200.00
  payments      needed      0%   0.00  1,500.00
  catalog       canceled    0%   0.00    240.00
  checkout      canceled    0%   0.00    160.00
  calendar      needed      0%   0.00  3,500.00
  reservations  needed      0%   0.00  1,500.00

Payments
  Received        4,000.00
  Due at Balance  5,700.00
  Revised price   9,700.00

If the client stops now, they get back 2,670.00.
