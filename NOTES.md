# Notes

## Rules that must always hold
1. Once I've paid for a mold, its surcharge stops, and anything I paid over comes back to the yen.
2. I pay nothing toward a mold for a rejected part.
3. I get no discontinuation charge for a mold that another of my active parts still uses.
4. The maker gets the whole cost back: by the end of the forecast, or when the last part is dropped.
5. A replacement is paid for exactly once, and the maker bears the life that the old mold fell short.
6. What the books say I've paid is what I was billed, less what I got back.
7. A record that's refused changes nothing, and no shipment is billed twice.
8. When a mold wears out early, I pay toward the new one only for the work beyond what the old one
   was rated to do, and the shares add up to its cost. The work is measured by the forecast, and not by
   the new mold's rated life.
9. No record with an id counts twice.
10. When a surcharge is set or started again, one piece never carries more than I still owe for that
    mold.
11. A mold never adds more to one piece's price than the cap that I've agreed for it.
12. With a cap or without, the shipment that ends the forecast leaves nothing owed.
13. However I pay for a mold, the maker never keeps more than its cost.
14. While I'm quoted in whole yen, each mold adds a whole number of yen to my price.
15. Rounding never makes me pay more for a mold than its cost.
16. Nobody pays for replacing a mold that has pressed pieces until some forecast needs it.
17. If I had no forecast left for a mold, a reject never takes its surcharge above both its last rate
    and what the rejected pieces carried, apart from rounding to whole yen. That's only about that mold,
    and not about the part's other molds that still had some forecast.
18. A mold that wears out early is replaced by one rated for all the work that the maker owes.

## Other rules
- A shipment is billed whole at the price in force, and the same outcome refunds any excess.
- Fractions of a yen carry over to the next shipment, so a bill can differ from quantity times
  surcharge by less than a yen for each mold. That's so at the cap too, which limits the price.
- A new part, a revision, a discontinuation, a cap, a payment or a customer's share of a replacement
  respreads the accounts that it touches. A shipment only ever stops a surcharge.
- Orders beyond the forecast aren't refused. They carry the mold's last rate while anything is owed,
  or none if there never was a rate, and the statement says "needs a forecast". Under a cap, the
  first of them brings a true-up.
- When an event respreads a mold, or a reject starts its surcharge again, and no forecast is left,
  the surcharge is the lower of the last rate and the rate that a forecast of one more piece would
  give. A reject starts from the rate that its pieces carried for that mold, if that's higher than the
  last rate. The result becomes the last rate. An event that leaves nothing owed leaves the last rate
  alone, as a true-up does, or a payment in full, or a cap on a mold that's paid off.
- A cap is for one customer's account for one mold, and may be 0. It lasts, through revisions,
  replacements and being paid off, until another `cap` record replaces or lifts it. That record moves
  no money, and a cap plays no part in who pays for a replacement.
- Whenever a surcharge is set, raised or started again, it's the lower of the cap and what the other
  rules give, and that becomes the last rate. So lifting a cap with no forecast left raises no price.
- When a shipment or a `forecast` record leaves one of its part's capped accounts with money owed and
  no forecast left from any of that customer's active parts on the mold, the same outcome bills the
  whole balance as a true-up. A shipment's surcharge is billed first, on all of its pieces. A shipment
  of no pieces counts, and so does a `forecast` record that repeats the total.
- No other record brings a true-up, an account with no cap never has one, and neither a later rise in
  the forecast nor a reject undoes one.
- A payment is billed whole, and the same outcome refunds any excess. With no amount it's all that's
  owed. It needs no cap, and no part that uses the mold. One of 0 still respreads and uses up its id.
- A cap or a payment is refused for an unknown mold, or a customer with no agreed share of it.
- Payments and true-ups count as paid toward the mold in every rule.
- The expected true-up of a capped account that an active part uses is what would still be owed after
  the remaining forecast shipped at today's surcharge, and never below 0. For any other it's 0.
- The text report has columns for payments, true-ups, the cap and the expected true-up only if some
  account has a cap, or has paid something by a payment or a true-up.
- A `rounding` record respreads each of that customer's accounts, even if it repeats their choice. It
  moves no money, and is refused for a customer with no agreed share of any mold. A share of 0 counts.
- For a customer in whole yen, whenever a surcharge is set, raised or started again, it's what the
  other rules give, rounded up to a whole yen, but no more than the cap. That becomes the last
  rate. So going back to sen with no forecast left doesn't undo the rounding.
- In whole yen, a cap with sen counts as the whole yen below it, and the true-up collects the rest. A
  cap of 6.80 turns 6.67 into 6, and a cap under one yen gives 0.
- Rejects are credited at the rate that they were billed. They raise a running surcharge only if the
  forecast would otherwise fall short, and never lower one.
- Rejected pieces stay out of an active part's forecast if, just before the reject, one of its molds
  had no forecast left from that customer, and either they owed money on that mold or the part's good
  pieces exceeded its forecast. The forecast then drops to the good pieces, if those are now fewer, so
  none is left. Otherwise they go back into the forecast.
- A reject's credit comes first out of any refund made with or after its shipment, oldest first, even
  if the cost has risen since. So the same surcharge isn't paid back twice.
- If the rest of the credit reopens a mold that was paid off, the surcharge starts again, spread over
  any forecast that's left today, or a further lump sum is due if no active part uses the mold.
- A forecast below what has shipped means that nothing more is expected.
- A fall in volume by itself brings no lump sum, however high it sends an uncapped surcharge, and nor
  does a forecast of zero. A lump sum takes a discontinuation or a design change.
- Money can be owed with no forecast left: with no cap a forecast is cut to what has shipped, or the
  only part with a forecast left is dropped, or a higher cost or a reject comes after it has all
  shipped. Rule 4's "end of the forecast" has then passed, and the balance waits for more orders, a
  true-up, a payment or the last part to be dropped.
- A lump sum is due at once, so record a successor part before discontinuing the old one. Raising
  the cost of a mold that the customer has stopped using also brings a lump sum.
- A mold that no part has used yet brings no lump sum.
- Rejects and scrap use up a mold's life, since they were pressed too.
- The customers pay for all of a replacement after a full rated life. The maker pays for all of it
  if the mold wore out early and its rated life would have covered the whole forecast.
- After any other early wear, the customers together pay the new mold's cost × (work left −
  shortfall) ÷ work left, rounded down to the yen, and the maker pays the rest. The shortfall is the
  old mold's rated life less all that it pressed. The work left is all that's still forecast from the
  mold, by every customer, but at most the old mold's rated life.
- That fraction is of the new mold's whole cost, and its own rated life doesn't change it. A later
  forecast doesn't reopen the decision.
- Customers split a replacement by what each still forecasts from the mold, and not by who wore out
  the old one. So a customer who has left pays nothing.
- Each share of that split is rounded down, and the yen that are left go one each to the customers
  with the largest fractions. In a tie, the one whose share of the mold was recorded first pays, so
  the order of a mold's `costs` can matter by a yen.
- What was owed on a worn mold is still owed after it's replaced.
- With no forecast left for a mold from any customer, its replacement is refused, unless it costs
  nothing or the old mold pressed nothing.
- After early wear, the work that the maker owes is the lower of the shortfall and all that's still
  forecast from the mold, by every customer. A replacement that's rated for less is refused, naming the
  mold and that number, even if it costs nothing.
- Customers may share a mold. Each has an agreed share of its cost, which is recovered and settled
  by itself. One customer's active part doesn't put off another's lump sum.
- A customer's part can use a mold only if they have an agreed share of its cost, which may be zero.
- A discontinued part can't be shipped, scrapped or revised, but its shipments can be rejected.
- A `reject`, a `scrap` or a `replace` may have an id, and a `payment` must. One whose id was already
  recorded for its type is refused as a duplicate, naming the type and the id, whatever its other
  fields say and ahead of any other reason. A journal line that can't be read as a record is refused
  as unreadable.
- Each of those four types has its own ids, apart from those of shipments, parts and molds. A
  refused record doesn't use up its id, and one with no id counts each time that it's entered.
- A payment's `amount` or a cap's `per_piece` may be left out, but a null there makes the line
  unreadable. In any other optional field, null is the same as leaving it out.
- Names are compared exactly, and a part's id is unique across customers.
- Unit prices go to the sen (0.01 yen), and all that's billed or refunded is whole yen. There's no
  tax or interest.
- Money stays under ten trillion yen and quantities under 10^15, so that every number in the results
  has at most 15 digits. An event that would pass that is refused. That counts a surcharge or a payment
  before its refund, so a huge shipment against a tiny forecast needs the forecast revised first.
