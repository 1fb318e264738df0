# Tooling Cost True-Up

A library that settles the mold costs built into a ceramic part's unit price, with a small command
that drives it. Tell it about molds, parts, shipments, rejects and revisions, in order. It returns
new unit prices, lump sums for discontinued designs, refunds, and who pays for a replacement.

What a customer still owes for a mold is spread evenly over the remaining forecast of their active
parts that use it, and rounded up to the sen (0.01 yen). NOTES.md has the finer rules, and the
choices that the owner should confirm.

## The command

    stet build
    tmp/main example/journal.jsonl          # prints example/report.txt
    tmp/main --json example/journal.jsonl

It reads a journal from a file or standard input, and saves nothing. To go on, add lines to the
journal and run it again. Each result names its line, so you can tell the new ones from those that
you've billed. It exits with 1 for a refused line, and then prints no results, with 2 for a wrong
option or unreadable input, and with 3 if output was lost.

Each line is a JSON object, whose `type` is one of these. A `?` marks an optional field.

| `type` | Fields | Meaning |
|-|-|-|
| `mold` | `id`, `rated_life`, `costs` | A new mold. Its life is in pieces, and `costs` maps each customer to their share in yen. |
| `part` | `id`, `customer`, `base_price`, `forecast`, `molds` | A new part. Each piece is pressed once in each of its molds. |
| `ship` | `id`, `part`, `quantity` | A shipment, at today's unit price. |
| `reject` | `shipment`, `quantity` | Pieces of that shipment were rejected. |
| `scrap` | `part`, `quantity` | Pieces were rejected at the factory. |
| `forecast` | `part`, `total` | A new forecast for the part's whole life, including good pieces already shipped. |
| `cost` | `mold`, `customer`, `cost` | A new or revised share of the mold's cost, not counting replacements. |
| `redesign` | `part`, `molds`, `base_price?` | The part now uses these molds. |
| `discontinue` | `part` | The part is no longer made. |
| `replace` | `mold`, `cost`, `rated_life?` | The mold wore out, and this is the new one. |

The money in the results is for tooling only, and leaves out the parts' base prices. For each
posting, the customer pays `surcharge + lump_sum - refund - reject_credit + already_refunded`.

A journal of a million shipments of 10,000 parts takes about 8 seconds and 1.2 GB.

## The library

It's in src/trueup/, and does no input or output. `Ledger.record` takes an event, and returns an
outcome or fails with a refusal (see events.stet). `Ledger.unit_price` and `statement.of` say where
things stand. This program, saved in src/, prints `110.00` and then `refund 200`.

```stet
import ./trueup/events { NewMold, NewPart, NewShipment }
import ./trueup/ledger { Ledger }

fn main() {
  var books = Ledger.new()
  mold = NewMold { id: "M", rated_life: 5000, costs: Map.of_pairs([("Aoba", 1000)]) }
  _ = books.record(:mold(mold))

  part = NewPart { id: "A", customer: "Aoba", base_price: 100, forecast: 100, molds: Set.of(["M"]) }
  for change in books.record(:part(part)).prices { Console.print("{change.now}") }

  outcome = books.record(:ship(NewShipment { id: "S1", part: "A", quantity: 120 }))
  for posting in outcome.postings { Console.print("refund {posting.amounts.refund}") }
}
```

## What's proved

Of the whole ledger, for any history:
- What a customer has paid for a mold is never more than its cost, or less than nothing. It moves by
  exactly what each outcome says to bill or pay back, so any excess comes back at once, to the yen.
- No lump sum is charged for a mold that one of that customer's active parts uses.
- A refused event changes nothing, and a shipment's id is accepted only once.

Of one customer's account for one mold, given the right quantities, rates and demand:
- The surcharge is zero once the cost is recovered, and only an excess is refunded.
- Shipping pieces and then rejecting some recovers just what shipping only the good ones would. A
  later reject takes exactly its pieces' surcharge off the books.
- If any forecast remains, shipping it recovers the cost. When demand ends, nothing is left owed.

Of the decision on a replacement, given the right wear and forecast:
- The maker's and the customers' shares add up to its cost, and the customers pay for no more of the
  rated life than the old mold gave. They pay nothing if it wore out early and was rated to outlast
  the forecast.

## What's only tested

Feeding those rules is only tested: passing on costs, adding up forecasts and wear, finding a rejected
shipment's rates, and noticing that a mold's last part has gone. So are splitting a replacement among
customers, unit prices, the statement, reading and printing, and that valid events are accepted and
nothing crashes. Generated histories are checked against an auditor that keeps separate books.

The range of every number is checked at run time.
