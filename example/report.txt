To bill (+) or pay back (-)
line  customer  mold  item                             yen
   5  青葉電機  RING  surcharge                    320,000
   5  青葉電機  CAP   surcharge                    120,000
   6  青葉電機  RING  credit for rejects            -4,000
   6  青葉電機  CAP   credit for rejects            -1,500
  10  青葉電機  CAP   lump sum                     181,500
  12  青葉電機  RING  surcharge                  1,647,360
  12  青葉電機  RING  refund                       -63,360
  13  青葉電機  RING  credit for rejects            -9,504
  13  青葉電機  RING  of which already refunded      9,504

Replacements
line  mold  why                who pays
   9  RING  it wore out early  青葉電機 750,000; the maker 250,000

Unit prices
line  part     was     now
   3  R-10     new  195.00
   4  R-20     new  103.50
   4  R-10  195.00  191.00
   7  R-10  191.00  196.95
   7  R-20  103.50  106.49
   9  R-10  196.95  206.26
   9  R-20  106.49  115.80
  10  R-20  115.80  128.18
  11  R-20  128.18  127.18
  12  R-20  127.18   95.50
  16  R-20   95.50   99.50

Accounts
customer  mold    status           cost  surcharges  lump sums  refunds     owed  per piece
青葉電機  RING    recovered   1,900,000   1,953,856          0   53,856        0       0.00
青葉電機  CAP     recovered     300,000     118,500    181,500        0        0       0.00
青葉電機  RING-2  recovering    450,000           0          0        0  450,000       7.50

Molds
mold    pressed  rated life  maker paid
RING     52,000      80,000     250,000
CAP      40,000     200,000           0
RING-2        0      80,000           0

Parts
customer  part    good  forecast    unit price
青葉電機  R-10  39,500    70,000  discontinued
青葉電機  R-20  51,700   111,700         99.50
