To bill (+) or pay back (-)
line  customer  mold  item           yen
   2  Aoba      M     payment    300,000
   5  Aoba      M     surcharge  140,000
   7  Aoba      M     surcharge  450,000
   7  Aoba      M     true-up    110,000

Unit prices
line  part     was     now
   4  A        new  107.00
   6  A     107.00  115.00
   7  A     115.00  100.00

Accounts
customer  mold  status          cost  surcharges  lump sums  payments  true-ups  refunds  owed  per piece    cap  expected true-up
Aoba      M     recovered  1,000,000     590,000          0   300,000   110,000        0     0       0.00  15.00                 0

Molds
mold  pressed  rated life  maker paid
M      50,000     100,000           0

Parts
customer  part    good  forecast  unit price
Aoba      A     50,000    50,000      100.00
