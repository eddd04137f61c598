Renegotiate
  Price before        8,000.00
  Agreed concession  -3,500.00
  Price after         4,500.00

Features
  pages  included
  shop   included

Tasks               Done     Built    Charge
  design    needed  100%  1,600.00  1,600.00
  content   needed    0%      0.00    150.00
  payments  needed  100%  1,200.00  1,200.00
  catalog   needed   50%  1,200.00  1,350.00
  checkout  needed    0%      0.00    200.00

Payments
  Received       5,000.00
  Refund due      -500.00
  Revised price  4,500.00

Concessions take 3,500.00 off this price.
If the client stops now, they get back 950.00.
