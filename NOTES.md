# Notes

README.md explains the words that are used here.

## Rules that must always hold
In these, "I" is a customer.

1. However I pay for a mold, and however my surcharge is rounded, the maker never keeps more than its
   cost. Once I've paid that, the surcharge stops, and anything over comes back to the yen.
2. What the books say I've paid is what I was billed, less what I got back.
3. The maker gets the whole cost back. With a cap or without, nothing is left owed after the shipment
   that ends the forecast, or when the last part is dropped.
4. I get no lump sum for a mold that another of my active parts still uses.
5. I pay nothing toward a mold for a rejected part.
6. A record that's refused changes nothing, and no record with an id, such as a shipment, counts twice.
7. When a surcharge is set or started again, one piece never carries more than I still owe for that mold.
8. A mold never adds more to one piece's price than the cap that I've agreed for it.
9. While I'm quoted in whole yen, each mold adds a whole number of yen to my price.
10. If I had no forecast left for a mold, a reject never takes its surcharge above both its last rate
    and what the rejected pieces carried, apart from rounding to whole yen. That's only about that mold,
    and not about the part's other molds that still had some forecast.
11. A replacement's shares add up to its cost, and the maker bears the life that the old mold fell short.
    So after early wear, I pay only for the work beyond what the old one was rated to do. The work is
    measured by the forecast, and not by the new mold's rated life.
12. Nobody pays for replacing a mold that has pressed pieces until some forecast needs it.
13. A mold that wears out early is replaced by one rated for all the work that the maker owes.

## Other rules

### Bills
- All that's billed or refunded is whole yen, with no tax or interest. Fractions carry over to the next
  shipment, so a bill can differ from quantity times surcharge, or times a cap, by under a yen a mold.
- A payment is billed whole, and the same outcome refunds any excess. It needs no cap, and no part that
  uses the mold. One of 0 still respreads, and uses up its id.
- A lump sum is due at once, so record a successor part before discontinuing the old one. Raising the
  cost of a mold that the customer has stopped using brings another. A fall in volume never brings one,
  even to a forecast of zero.

### The last rate
- A forecast below what has shipped means that nothing more is expected. Further orders are accepted,
  and carry no surcharge if the account never had a rate.
- Money can be owed with no forecast left: with no cap a forecast is cut to what has shipped, or the only
  part with a forecast left is dropped, or a higher cost or a reject comes after it has all shipped. The
  balance then waits for more orders, a true-up, a payment or the last part to be dropped.
- If an account with no forecast left is respread, or a reject starts its surcharge again, it gets the
  lower of its last rate and the rate that a forecast of one more piece would give. Such a reject starts
  from the rate that its pieces carried for that mold, if that's higher than the last rate.
- Whenever a surcharge is set, raised or started again, it's rounded up to the customer's unit and then
  held to the cap, and the result becomes the last rate. So with no forecast left, lifting a cap
  raises no price, and going back to sen doesn't undo the rounding. An event that leaves nothing owed
  leaves the last rate alone.

### Caps, true-ups and rounding
- A cap may be 0. It lasts, through replacements and being paid off, until another `cap` record replaces
  or lifts it. In whole yen, it counts as the whole yen at or below it, so one under a yen gives 0.
- A true-up comes when a shipment or a `forecast` record leaves one of its own part's capped accounts with
  money owed and no forecast left. A shipment's surcharge is billed first, on all of its pieces. A
  shipment of no pieces counts, and so does a `forecast` record that repeats the total. Neither a later
  rise in the forecast nor a reject undoes a true-up.
- The expected true-up of a capped account that an active part uses is what would still be owed after
  the remaining forecast shipped at today's surcharge, and never below 0. For any other it's 0.
- A `cap` or a `rounding` record moves no money. A `rounding` respreads each of that customer's accounts,
  even if it repeats their choice.
- The text report has columns for payments, true-ups, the cap and the expected true-up only if some
  account has a cap, or has paid something by a payment or a true-up.

### Rejects
- A reject's credit goes to the molds that its shipment was billed for. It comes first out of any refund
  made with or after that shipment, oldest first, even if the cost has risen since. The rest is paid
  back, up to all that the customer has paid for the mold.
- If that reopens a mold that was paid off, its surcharge starts again, spread over any forecast that's
  left today, or a further lump sum is due if no active part uses the mold. A reject raises a running
  surcharge only if the forecast would otherwise fall short, and never lowers one.
- Rejected pieces go back into the forecast, with one exception. They stay out of an active part's if,
  just before the reject, one of its molds had no forecast left from that customer, and either they owed
  money on that mold or the part's good pieces exceeded its forecast. The forecast then drops to the
  good pieces, if those are now fewer, so none is left.

### Replacements
- The maker pays for all of a replacement if the old mold wore out early, and its rated life would have
  covered the whole forecast. After any other early wear, the customers together pay the new mold's
  cost × (work left − shortfall) ÷ work left, rounded down to the yen, and the maker pays the rest. The
  shortfall is the old mold's rated life less all that it pressed. The work left is all that's still
  forecast from the mold, by every customer, but at most the old mold's rated life.
- Customers split their part by what each still forecasts from the mold, so one who has left pays
  nothing. Each share is rounded down, and the yen that are left go one each to those with the largest
  fractions. In a tie, the one whose share of the mold was recorded first pays, so the order of a mold's
  `costs` can matter by a yen. A share is added to whatever was still owed on the old mold.
- A replacement that's too short-lived is refused even if it costs nothing, and the refusal names the
  mold and the life that it needs.

### Refusals
- A part, a redesign, a cap or a payment needs the customer to have an agreed share of each mold that it
  names, and a `rounding` needs one of some mold. A share of 0 counts.
- A discontinued part can't be shipped, scrapped or revised, but its shipments can be rejected.
- Each type of record has its own ids, and a refused record doesn't use one up. A repeated id is refused
  as a duplicate, naming the type and the id, ahead of any other reason, so long as the line can be read.
- Names are compared exactly, and a part's id is unique across customers.
- Money stays under ten trillion yen and quantities under 10^15, so that every number in the results
  has at most 15 digits. An event that would pass that is refused. That counts a surcharge or a payment
  before its refund, so a huge shipment against a tiny forecast needs the forecast revised first.
