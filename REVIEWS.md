# Reviews

## 2027-01-08, at 565d42e

**No bug found.**

### What I tried
- 4,000 random journals, with 312,296 records of all 13 types, against a separate model of the rules in
  NOTES.md. Every posting, price change, replacement share and closing balance matched, and the text
  report's items added up to what each customer had paid.
- Whole yen together with caps, true-ups, late rejects, redesigns, dropped parts and no forecast left.
- Odd lines: repeated or misspelt fields, nulls, fractions, exponents, overflowing numbers, two records
  on a line and a line cut short. Also a BOM, CR LF, Shift JIS, UTF-16, Japanese names and control
  characters. Each was read rightly, or refused by its line number.
- An empty or missing file, a folder, a link, a pipe, a full disk, and the program's own output as input.
- The largest cost and forecast, and the README's library example.
- A million shipments took 11 to 13 s and 1.4 GB. 100,000 took 3 s with 1,000 parts or customers on one mold.

### For the owner to decide
Each of these follows NOTES.md or README.md, but could hurt a user. Unless one says otherwise, mold M is
rated for 200,000 pieces and costs Aoba 1,000,000 yen, and part A has a base price of 100 and a forecast
of 150,000, so it sells at 106.67.

1. **One rejected piece can put the whole balance on every piece of the next order.** Ship 30,000, cut
   the forecast to 30,000, and reject 1. A goes from 106.67 to 800,006.67. An order of 1,000 is then
   billed 799,906,670, with a refund of 799,106,763. The net is right, but no buyer would take that price.
   Cutting the forecast to 30,001 and then to 30,000 likewise leaves A at 800,000.00. Only a cap prevents
   it. Should a reject leave the rate alone when no forecast was left?
2. **The order of two records can decide who pays for a whole replacement.** Ship 199,999, replace M for
   900,000, and then raise the forecast to 400,000. The maker pays all 900,000, for a mold that fell one
   piece short. With the forecast entered first, the maker pays 5. Should that replacement wait for a
   forecast, as one after a full life does?
3. **Under a cap, a missing or mistyped forecast bills the whole balance at once.** With a cap of 15 and a
   forecast of 0, shipping 5 samples brings a true-up of 1,000,000. With the usual forecast and 30,000
   shipped, entering 15,000 for 150,000 bills 799,900, and a second `forecast` record doesn't undo it.
4. **Whole yen under a cap that isn't whole moves money into the true-up** (the open question in NOTES.md).
   If M costs 100,000 and the cap is 0.90, rounding takes the surcharge from 0.67 to 0, and the last
   shipment bills all 100,000. With no forecast left, the 0 outlasts going back to sen and lifting the
   cap: 50,000 more pieces then recovered nothing, with 79,900 owed.
5. **A misspelt customer in a `cost` record opens a second account.** A cost of 1,200,000 for "Aoab" is
   accepted, and Aoba's cost and price don't move. The only sign is a new line in the statement.
6. **A `replace` with no id counts twice if it's entered twice.** With a forecast of 400,000, ship 200,000,
   and enter a replacement of 900,000 twice. Aoba pays for the first, and the maker for the second.
7. **A balance can wait for ever.** Add a part B on M with a forecast of 0, ship 30,000 of A, and drop A.
   799,900 stays unbilled, and only the status "needs a forecast" calls attention to it.
8. **A payment with `"amount":null` bills all that's owed,** here 1,000,000, just as one with no `amount`
   does. An export that writes an empty cell as null would do that by accident.

### What's called proved
I read each item in README.md against its claims, and found one gap. The claims let a mold forget its last
rate if it's paid off with forecast left. In a scratch copy where a payment in full set the rate to 0, all
the claims of `Account.after` still proved, though the auditor's test failed. The committed program keeps
the rate: pay in full, ship 150,000 and raise the cost to 1,100,000, and A goes back to 106.67.

## 2027-01-08, second review, at 9764321

**No bug found.**

### What I tried
- 3,000 random journals, with 184,563 records and numbers of up to 13 digits, judged by the spec's rules
  and not by a model. Nobody paid more than a cost, or a lump sum for a mold in use. Shipping out every
  forecast left nothing owed, and billed just the expected true-up. Splitting a reject in two didn't change
  what was paid, adding lines changed no earlier result, and a journal pasted in twice was refused.
- Every cell of the text report against `--json`, for 2,000 journals. All matched.
- Prices with extra decimals or in quotes, a customer twice in `costs`, a mold twice in `molds`, escaped
  keys, `type` last, a customer named "type", half a surrogate pair, and a list nested a million deep.
  Each was read rightly, or refused by its line number.
- Odd file names and options, closed input and output, and a pipe that stalls in the middle of a line.
- src/trueup/ copied into a new project, as README.md says. Its example ran, and its tests and proofs passed.
- Other shapes of journal. 100,000 replacements and payments, 100,000 rejects of one shipment, 100 molds
  to a part, and a `rounding` over 20,000 accounts each took under a second. 10,000 successive parts on
  one mold took 6 s. Adding 3,000 active parts to one mold took 2 s but 1.5 GB, and printed 162 MB, since
  a new part reprices all the others.

### For the owner to decide
These are new, and are numbered on from the first review's, with the same M and A. Each follows NOTES.md
or README.md, but could hurt a user. Every replacement costs 900,000.

9. **The maker's own bad pieces can make the customer pay for a replacement.** Ship 140,000, scrap 60,000
   at the factory, and replace M. Aoba pays all 900,000, and A goes to 196.62, though M was rated well
   beyond their 150,000. 60,000 rejects do the same. That sits badly with rule 2, "I pay nothing toward a
   mold for a rejected part". Should only good pieces count toward the life that the customer got?
10. **Early wear can cost the customer more than a full life would.** With a forecast of 400,000, two
    molds that last cost Aoba one replacement, 900,000. If the first fails at 190,000, a third is needed
    for the last 10,000 pieces. Aoba then pays 855,000 and 900,000, and the maker 45,000.
11. **A short-lived replacement hands the maker's bill back to the customer.** Ship 100,000 and replace M,
    at the maker's cost, with a mold rated for 20,000. Ship 20,000, and replace that. Aoba pays all
    900,000, though the first mold was rated to outlast their whole forecast.
12. **A small customer can pay for a mold that a large one wore out, and then share it with them.** Kita
    has a share of 100,000 and a forecast of 2,000, and A's forecast is 199,000. Ship all of A and 1,000 of
    Kita's part, and replace M. Kita pays all 900,000, and their price goes from 150.00 to 1,050.00. Raise
    A's forecast to 400,000, and Aoba uses the new mold for nothing.
13. **A small reject can leave the last rate at one sen.** Ship 150,000 as S1, reject 75 of it, ship 2,000,
    and reject 1,000 more of S1. A is at 100.01, and 50,000 more pieces still leave 6,151 owed. With all
    1,075 rejected after the second shipment, A goes back to 106.67 and the mold is paid off.
14. **A design change bills a mold that has made nothing.** Record A on M, redesign it to a mold N of the
    same cost, and then back to M. That bills two lump sums of 1,000,000 with nothing shipped, and going
    back undoes neither. So a wrong mold has to be corrected in its own line, and not by a `redesign`.
15. **A part with `"molds":[]` is accepted, and its mold is never billed.** Ship all 150,000 of such an A,
    and drop it. It sold at 100.00, there's no lump sum, and M's 1,000,000 just "needs a forecast".
16. **The cost of a replacement can't be revised by itself.** If its final invoice is 950,000 and sales
    enters that as a `cost`, it takes the place of the first mold's 1,000,000. With a forecast of 400,000
    and a full life, Aoba's cost falls to 1,850,000, where it should rise to 1,950,000.
17. **A line put in among earlier ones changes bills that have been sent, with no warning.** Ship 30,000
    twice, and the second bill is 200,100. Insert a forecast of 100,000 between them, and it's 342,900,
    on a later line number, so that it looks like a new bill.
