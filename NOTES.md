# Notes

## Open questions
SPEC.md leaves these open. Each line says what the program does until the owner decides otherwise.

- **Who pays for a mold that wears out early?** The maker pays it all if the rated life would have
  covered the whole forecast. Otherwise the customers pay for the fraction of the rated life that
  they got, and the maker for the rest. After a full life, the customers pay it all.
  One piece of forecast can decide it: if a mold rated for 1,000 fails at 999, the maker pays it all
  on a forecast of 1,000, and 0.1% on a forecast of 1,001. The fraction is of the new mold's cost, so
  the maker also shares in the price of a better mold.
- **Do rejects use up a mold's life?** Yes, since they were pressed too. So a poor yield brings
  forward the day on which the customer pays for a replacement.
- **Can customers share a mold?** Yes. Each has an agreed share of its cost, which is recovered and
  settled by itself. One customer's active part doesn't put off another's lump sum.
- **How do customers split a replacement?** By what each still forecasts from the mold, and not by
  who wore out the old one. So a customer who has left pays nothing.
- **Who pays the odd yen of that split?** Each share is rounded down, and the yen that are left go one
  each to the customers with the largest fractions. In a tie, the one whose share of the mold was
  recorded first pays, so the order of a mold's `costs` can matter by a yen.
- **Does a fall in volume ever bring a lump sum?** No, not even a forecast of zero. It only raises
  the surcharge, with no cap. A lump sum takes a discontinuation or a design change.
- **What if money is owed and no forecast is left?** That happens when a forecast is cut to what has
  shipped, or when a higher cost or a reject comes after it has all shipped. Rule 4's "end of the
  forecast" has then passed, and the balance waits for more orders or for the last part to be dropped.
- **What do orders beyond the forecast carry?** The mold's last rate, however old, and the statement
  says "needs a forecast". If there never was a rate, they recover nothing. If it was a short trial
  run's, one piece can carry far more than is owed, though the excess is refunded on the same bill.
  The alternatives are to cap it at what's owed, or to refuse the shipment until there's a forecast.
- **Should rejects, scrap and replacements have ids, as shipments do?** They have none, so one that's
  entered twice counts twice: a second credit, more wear, or another mold at the maker's expense.
- **How fine is a price?** Unit prices go to the sen (0.01 yen), and all that's billed or refunded is
  whole yen. There's no tax or interest.

## Rules that must always hold
1. Once I've paid for a mold, its surcharge stops, and anything I paid over comes back to the yen.
2. I pay nothing toward a mold for a rejected part.
3. I get no discontinuation charge for a mold that another of my active parts still uses.
4. The maker gets the whole cost back: by the end of the forecast, or when the last part is dropped.
5. A replacement is paid for exactly once, and the maker bears the life that the old mold fell short.
6. What the books say I've paid is what I was billed, less what I got back.
7. A record that's refused changes nothing, and no shipment is billed twice.

## Other rules
- A shipment is billed whole at the price in force, and the same outcome refunds any excess.
- Fractions of a yen carry over to the next shipment, so a bill can differ from quantity times
  surcharge by less than a yen for each mold.
- A new part, a revision, a discontinuation or a customer's share of a replacement respreads the
  molds that it touches. A shipment only ever stops a surcharge.
- Rejects are credited at the rate that they were billed, and go back into the forecast. They raise
  the rate only if the forecast would otherwise fall short.
- A reject's credit comes first out of any refund made with or after its shipment, oldest first, even
  if the cost has risen since. So the same surcharge isn't paid back twice.
- If the rest of the credit reopens a mold that was paid off, the surcharge starts again, spread over
  today's forecast, or a further lump sum is due if no active part uses the mold.
- A forecast below what has shipped means that nothing more is expected.
- A lump sum is due at once, so record a successor part before discontinuing the old one. Raising
  the cost of a mold that the customer has stopped using also brings a lump sum.
- A mold that no part has used yet brings no lump sum.
- What was owed on a worn mold is still owed after it's replaced.
- A replacement that customers would pay for is refused until some forecast needs it.
- A customer's part can use a mold only if they have an agreed share of its cost, which may be zero.
- A discontinued part can't be shipped, scrapped or revised, but its shipments can be rejected.
- Names are compared exactly, and a part's id is unique across customers.
- Money stays under ten trillion yen and quantities under 10^15, so that every number in the results
  has at most 15 digits. An event that would pass that is refused. That counts a surcharge before its
  refund, so a huge shipment against a tiny forecast needs the forecast revised first.
