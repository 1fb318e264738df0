# Reviews

## 2027-01-08, at 565d42e

**No bug found.**

### What I tried
- 4,000 random journals, with 312,296 records of all 13 types, against a separate model of the rules in
  NOTES.md. Every posting, price change, replacement share and closing balance matched, and the text
  report's items added up to what each customer had paid.
- Whole yen together with caps, true-ups, late rejects, redesigns, dropped parts and no forecast left.
- Odd lines: repeated or misspelt fields, nulls, fractions, exponents, overflowing numbers, two records
  on a line and a line cut short. Also a BOM, CR LF, Shift JIS, UTF-16, Japanese names and control
  characters. Each was read rightly, or refused by its line number.
- An empty or missing file, a folder, a link, a pipe, a full disk, and the program's own output as input.
- The largest cost and forecast, and the README's library example.
- A million shipments took 11 to 13 s and 1.4 GB. 100,000 took 3 s with 1,000 parts or customers on one mold.

### For the owner to decide
Each of these follows NOTES.md or README.md, but could hurt a user. Unless one says otherwise, mold M is
rated for 200,000 pieces and costs Aoba 1,000,000 yen, and part A has a base price of 100 and a forecast
of 150,000, so it sells at 106.67.

1. **One rejected piece can put the whole balance on every piece of the next order.** Ship 30,000, cut
   the forecast to 30,000, and reject 1. A goes from 106.67 to 800,006.67. An order of 1,000 is then
   billed 799,906,670, with a refund of 799,106,763. The net is right, but no buyer would take that price.
   Cutting the forecast to 30,001 and then to 30,000 likewise leaves A at 800,000.00. Only a cap prevents
   it. Should a reject leave the rate alone when no forecast was left?
2. **The order of two records can decide who pays for a whole replacement.** Ship 199,999, replace M for
   900,000, and then raise the forecast to 400,000. The maker pays all 900,000, for a mold that fell one
   piece short. With the forecast entered first, the maker pays 5. Should that replacement wait for a
   forecast, as one after a full life does?
3. **Under a cap, a missing or mistyped forecast bills the whole balance at once.** With a cap of 15 and a
   forecast of 0, shipping 5 samples brings a true-up of 1,000,000. With the usual forecast and 30,000
   shipped, entering 15,000 for 150,000 bills 799,900, and a second `forecast` record doesn't undo it.
4. **Whole yen under a cap that isn't whole moves money into the true-up** (the open question in NOTES.md).
   If M costs 100,000 and the cap is 0.90, rounding takes the surcharge from 0.67 to 0, and the last
   shipment bills all 100,000. With no forecast left, the 0 outlasts going back to sen and lifting the
   cap: 50,000 more pieces then recovered nothing, with 79,900 owed.
5. **A misspelt customer in a `cost` record opens a second account.** A cost of 1,200,000 for "Aoab" is
   accepted, and Aoba's cost and price don't move. The only sign is a new line in the statement.
6. **A `replace` with no id counts twice if it's entered twice.** With a forecast of 400,000, ship 200,000,
   and enter a replacement of 900,000 twice. Aoba pays for the first, and the maker for the second.
7. **A balance can wait for ever.** Add a part B on M with a forecast of 0, ship 30,000 of A, and drop A.
   799,900 stays unbilled, and only the status "needs a forecast" calls attention to it.
8. **A payment with `"amount":null` bills all that's owed,** here 1,000,000, just as one with no `amount`
   does. An export that writes an empty cell as null would do that by accident.

### What's called proved
I read each item in README.md against its claims, and found one gap. The claims let a mold forget its last
rate if it's paid off with forecast left. In a scratch copy where a payment in full set the rate to 0, all
the claims of `Account.after` still proved, though the auditor's test failed. The committed program keeps
the rate: pay in full, ship 150,000 and raise the cost to 1,100,000, and A goes back to 106.67.
