# Notes

## Open questions
SPEC.md leaves these open. Each line says what the program does until the owner decides otherwise.

- **Who pays for a mold that wears out early?** The maker pays it all if the rated life would have
  covered the whole forecast. Otherwise the customers pay for the fraction of the rated life that
  they got, and the maker for the rest. After a full life, the customers pay it all.
- **Do rejects use up a mold's life?** Yes, since they were pressed too. So a poor yield brings
  forward the day on which the customer pays for a replacement.
- **Can customers share a mold?** Yes. Each has an agreed share of its cost, which is recovered and
  settled by itself. One customer's active part doesn't put off another's lump sum.
- **How do customers split a replacement?** By what each still forecasts from the mold, and not by
  who wore out the old one. So a customer who has left pays nothing.
- **Does a fall in volume ever bring a lump sum?** No, not even a forecast of zero. It only raises
  the surcharge, with no cap. A lump sum takes a discontinuation or a design change.
- **How fine is a price?** Unit prices go to the sen (0.01 yen), and all that's billed or refunded is
  whole yen. There's no tax or interest.

## Rules that must always hold
1. Once I've paid for a mold, its surcharge stops, and anything I paid over comes back to the yen.
2. I pay nothing toward a mold for a rejected part.
3. I get no discontinuation charge for a mold that another of my active parts still uses.
4. The maker gets the whole cost back: by the end of the forecast, or when the last part is dropped.
5. A replacement is paid for exactly once, and the maker bears the life that the old mold fell short.
6. What the books say I've paid is what I was billed, less what I got back.
7. A record that's refused changes nothing, and no shipment is billed twice.
