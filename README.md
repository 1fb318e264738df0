# Tooling Cost True-Up

A library that settles the mold costs built into a ceramic part's unit price, with a small command
that drives it. Tell it about molds, parts, shipments, rejects and revisions, in order. It returns
new unit prices, lump sums for discontinued designs, refunds, and who pays for a replacement. A
customer can also agree a cap on a surcharge, and pay for a mold outside the price.

What a customer still owes for a mold is spread evenly over the remaining forecast of their active
parts that use it, and rounded up to the sen (0.01 yen), or to a whole yen if they've chosen that.
NOTES.md has the finer rules.

## The command

    stet build
    tmp/main example/journal.jsonl          # prints example/report.txt
    tmp/main --json example/journal.jsonl

It reads a journal from a file or standard input, and saves nothing. To go on, add lines to the
journal and run it again. Each result names its line, so you can tell the new ones from those that
you've billed. It exits with 1 for a refused line, and then prints no results, with 2 for a wrong
option or unreadable input, and with 3 if output was lost.

Each line is a JSON object, whose `type` is one of these. A `?` marks an optional field.

| `type` | Fields | Meaning |
|-|-|-|
| `mold` | `id`, `rated_life`, `costs` | A new mold. Its life is in pieces, and `costs` maps each customer to their share in yen. |
| `part` | `id`, `customer`, `base_price`, `forecast`, `molds` | A new part. Each piece is pressed once in each of its molds. |
| `ship` | `id`, `part`, `quantity` | A shipment, at today's unit price. |
| `reject` | `id?`, `shipment`, `quantity` | Pieces of that shipment were rejected. |
| `scrap` | `id?`, `part`, `quantity` | Pieces were rejected at the factory. |
| `forecast` | `part`, `total` | A new forecast for the part's whole life, including good pieces already shipped. |
| `cost` | `mold`, `customer`, `cost` | A new or revised share of the mold's cost, not counting replacements. |
| `redesign` | `part`, `molds`, `base_price?` | The part now uses these molds. |
| `discontinue` | `part` | The part is no longer made. |
| `replace` | `id?`, `mold`, `cost`, `rated_life?` | The mold wore out, and this is the new one. |
| `cap` | `mold`, `customer`, `per_piece?` | The most that the mold may add to the price of one of that customer's pieces. With no `per_piece`, it lifts the cap. |
| `payment` | `id`, `mold`, `customer`, `amount?` | A payment toward the mold, in whole yen. With no `amount`, it's all that's owed. |
| `rounding` | `customer`, `to` | Whether that customer's surcharges go to the `"yen"` or the `"sen"` from now on. They need a share of some mold. |

A line is refused if its `id` was already recorded for the same type. So give each `reject`, `scrap`
and `replace` an id, since one that has none counts each time that it's entered.

A payment's `amount` and a cap's `per_piece` may be left out, but a line with `null` there is refused.
Any other optional field may be `null`.

The money in the results is for tooling only, and leaves out the parts' base prices. For each
posting, the customer pays
`surcharge + lump_sum + payment + true_up - refund - reject_credit + already_refunded`.

A journal of a million shipments of 10,000 parts takes 8 to 25 seconds and 1.3 GB, with 20 parts to
a mold. An event takes longer the more parts have ever used its molds, or customers share them. A
`rounding` looks through every account, so 10,000 of them over 10,000 accounts take about a second.

## When a forecast runs out, or a mold wears out

Keep the forecasts up to date, because of two limits.

- **Enter a new forecast before a replacement,** since a later one doesn't reopen the decision on who
  pays. With no forecast left at all, a replacement is refused, unless it costs nothing or the old mold
  pressed nothing. But the program can't tell that a forecast with some pieces left is stale.
- **A last rate, however high or low, can last until there's a forecast.** Orders beyond the forecast
  carry it while money is owed, and the statement says "needs a forecast".

When a mold wears out early, the maker owes its shortfall, or all that's still forecast from it if that's
less. A replacement that's rated for fewer pieces is refused. Enter a stopgap with the life that the
maker guarantees.

A reject can lower a part's forecast, if one of its molds had none left. NOTES.md says when.

## Caps and payments

In example/capped.jsonl, Aoba pays 300,000 yen down on a million-yen mold, and agrees a cap of 15 yen.

```json
{"type":"mold","id":"M","rated_life":100000,"costs":{"Aoba":1000000}}
{"type":"payment","id":"P1","mold":"M","customer":"Aoba","amount":300000}
{"type":"cap","mold":"M","customer":"Aoba","per_piece":15}
{"type":"part","id":"A","customer":"Aoba","base_price":100,"forecast":100000,"molds":["M"]}
{"type":"ship","id":"S1","part":"A","quantity":20000}
{"type":"forecast","part":"A","total":50000}
{"type":"ship","id":"S2","part":"A","quantity":30000}
```

The part starts at 107.00. When its forecast is cut, it goes to 115.00, where it would have been 118.67
with no cap. That will leave 110,000 yen, which the statement shows as the expected true-up, so that
sales can warn the buyer. The shipment that ends the forecast then bills it.

    head -n 6 example/capped.jsonl | tmp/main    # stops at the cut
    tmp/main example/capped.jsonl                # prints example/capped.txt, which begins:

    To bill (+) or pay back (-)
    line  customer  mold  item           yen
       2  Aoba      M     payment    300,000
       5  Aoba      M     surcharge  140,000
       7  Aoba      M     surcharge  450,000
       7  Aoba      M     true-up    110,000

With `--json`, each account has `payments`, `true_ups`, `expected_true_up` and, if it has one, `cap`.

## Whole yen

Every customer starts at `"sen"`. For a buyer whose system takes only whole yen, add a `rounding`.

```json
{"type":"mold","id":"M","rated_life":200000,"costs":{"Aoba":1000000}}
{"type":"part","id":"A","customer":"Aoba","base_price":100,"forecast":150000,"molds":["M"]}
{"type":"rounding","customer":"Aoba","to":"yen"}
```

The part goes from 106.67 to 107.00. The choice covers all of Aoba's molds, including later ones, until
their next `rounding`. Each mold's surcharge is rounded up by itself, and any excess is refunded as usual.
Base prices stay as entered, and pieces that have shipped keep the rate that they carried.

Rounding never passes a cap. Under a cap of 6.80, this part would go down to 106.00, and the true-up
would collect the 100,000 yen that's left.

## The library

It's in src/trueup/, and does no input or output. To use it in another project, copy that folder,
since it isn't a package for `stet add`.

`Ledger.record` takes an event, and returns an outcome or fails with a refusal (see events.stet).
`Ledger.unit_price` and `statement.of` say where things stand. This program, saved in src/, prints
`110.00` and then `refund 200`.

```stet
import ./trueup/events { NewMold, NewPart, NewShipment }
import ./trueup/ledger { Ledger }

fn main() {
  var books = Ledger.new()
  mold = NewMold { id: "M", rated_life: 5000, costs: Map.of_pairs([("Aoba", 1000)]) }
  _ = books.record(:mold(mold))

  part = NewPart { id: "A", customer: "Aoba", base_price: 100, forecast: 100, molds: Set.of(["M"]) }
  for change in books.record(:part(part)).prices { Console.print("{change.now}") }

  outcome = books.record(:ship(NewShipment { id: "S1", part: "A", quantity: 120 }))
  for posting in outcome.postings { Console.print("refund {posting.amounts.refund}") }
}
```

## What's proved

These hold of the whole ledger, for any history. The claims are in src/trueup/ledger.stet, account.stet
and statement.stet, and terms.stet defines their words.

- **Cost.** A customer's cost for a mold is the share that was last agreed, plus their shares of
  replacements. What they've paid, by surcharges, lump sums, payments and true-ups together, is never
  more than that, or less than nothing.
- **Bills and refunds.** What they've paid moves by exactly what each outcome says to bill or pay back,
  item by item. So any excess comes back at once, to the yen, and only an excess is refunded.
- **Prices.** An active part's unit price is its base price plus the surcharge of each of its molds
  that isn't paid for yet, and a shipment carries just those surcharges. Each outcome announces every
  change in such a price, and no others.
- **Respreading.** A new part, a revised forecast, cost or design, a discontinuation, a cap, a payment, a
  rounding or a share of a replacement respreads the customer's molds that it touches. That sets each
  surcharge to the lowest that recovers what's owed over the forecast that's left, or to the cap if
  that's lower. Nothing else lowers a surcharge until the mold is paid for. While any forecast is left,
  no surcharge is raised or started again at more than that forecast needs.
- **No forecast left.** A surcharge that's respread or started again then keeps its last rate, but no
  more than the cap, or than one piece needs to pay off the mold. A reject that reopens a mold starts from
  the rate that its pieces carried, if that's higher. So shipping as many again pays the mold off, unless
  the surcharge is at its cap. Remembering the last rate after a mold is paid off is only tested.
- **One piece.** A surcharge is never set, raised or started again at more for one piece than is owed.
  A shipment can still leave less owed than one piece carries, and the next bill then refunds the excess.
- **Caps.** A mold never adds more to a piece's price than the cap that was last agreed for it. Only a
  `cap` record changes a cap, and it moves no money.
- **Whole yen.** While a customer is quoted in whole yen, each mold adds a whole number of yen to their
  prices, and they still never pay more than its cost. Their surcharges are those given above, rounded
  up to a whole yen, or down if that would pass the cap, which counts as being at the cap. Only their
  own `rounding` record changes their choice, and it moves no money.
- **True-ups.** If a shipment or a `forecast` record leaves the customer with no forecast for one of that
  part's molds, and they have a cap on it, all that they still owe for it is billed. There's no true-up
  in any other case, or together with a refund for the same mold.
- **Payments.** A payment is billed whole, to its own account alone. With no amount, it's all that's owed.
- **Rejects.** A customer pays surcharges on good pieces alone. A reject is credited to the molds that
  its shipment was billed for, at the rates that it carried. Refunds made with or after that shipment
  count toward the credit, unless another reject has used them up. The rest is paid back, up to all that
  they've paid for the mold. But if they've stopped using the mold, a lump sum cancels that out, since
  its cost is still due. A reject never leaves them with a net bill, and scrap moves no money.
- **Rejects and forecasts.** A reject lowers its part's forecast just as NOTES.md says, and no other
  part's. If the customer had no forecast left for a mold, a reject never takes its surcharge above both
  its last rate and what the rejected pieces carried, apart from rounding to whole yen.
- **Lump sums.** None is charged for a mold that one of that customer's active parts uses, or that
  they've never used. Once they've stopped using a mold, nothing is ever left owed on it.
- **Forecasts.** If any forecast is left, shipping it at today's surcharge recovers the cost, unless
  the surcharge is at its cap. With a cap or without, the shipment that ends it leaves nothing owed. A
  balance can still arise with no forecast left (see NOTES.md).
- **Replacements.** The maker's and the customers' shares add up to the cost. The reason and the
  maker's share follow the rule in NOTES.md, from all that the mold pressed and all that's still
  forecast. The customers' part of the cost is never more than the part of that forecast which the old
  mold wasn't rated to make. Each customer pays by their forecast, to within less than a yen.
  Nobody pays for replacing a mold that has pressed pieces unless some forecast is left for it. A mold
  that wears out early is replaced by one rated for all the work that the maker owes.
- **Refusals.** An invalid event, such as a repeated shipment, is always refused, and a valid one only
  as too large. A refused event changes nothing.
- **Ids.** A reject, scrap, replacement or payment whose id was already recorded for its type is refused
  as a duplicate of that type and id, whatever else it says. Only an accepted record uses up an id, and
  none is ever forgotten.
- **The statement** has a line for each account, with its true totals, status, cap and expected
  true-up, and one for each part, with its good pieces and unit price.
- **No crashes.** Recording an event, asking for a price and making a statement never panic, as long
  as there's enough memory.

## What's only tested

- Which of several refunds a reject's credit uses up, and so which are left for later rejects.
- Which customer pays the odd yen of a replacement.
- Which reason and numbers a refusal gives, apart from those duplicates, and that an event of ordinary
  size isn't refused as too large.
- The rest of the statement.
- The command: reading the journal and its nulls, printing the results, and its exit codes.

An auditor keeps separate books from the events alone. In generated histories, every posting, price
change, replacement, refusal and statement has to match its own. Their numbers are small, so other
tests try the ends of each range, and years of trade.

The range of every number is checked at run time, as it's read and as it's added up.
