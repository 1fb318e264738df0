# Tooling Cost True-Up

A ceramics maker pays for a customer's mold, and gets the cost back through a small surcharge on each
piece. This program works out the prices, bills and refunds when orders fall, designs change or molds
wear out early. It's a library, with a small command for the sales office.

## A first journal

You tell it what has happened in a *journal*, which has one record on each line. In this one, a mold
costs the customer Aoba 1,000,000 yen. Their orders fall, and then they drop the part.

```json
{"type":"mold","id":"M","rated_life":200000,"costs":{"Aoba":1000000}}
{"type":"part","id":"A","customer":"Aoba","base_price":100,"forecast":100000,"molds":["M"]}
{"type":"ship","id":"S1","part":"A","quantity":40000}
{"type":"forecast","part":"A","total":80000}
{"type":"ship","id":"S2","part":"A","quantity":20000}
{"type":"discontinue","part":"A"}
```

That journal is in example/first.jsonl. To get its report, run these in the project's folder.

```sh
stet build
tmp/main example/first.jsonl
```

```text
To bill (+) or pay back (-)
line  customer  mold  item           yen
   3  Aoba      M     surcharge  400,000
   5  Aoba      M     surcharge  300,000
   6  Aoba      M     lump sum   300,000

Unit prices
line  part     was     now
   2  A        new  110.00
   4  A     110.00  115.00

Accounts
customer  mold  status          cost  surcharges  lump sums  refunds  owed  per piece
Aoba      M     recovered  1,000,000     700,000    300,000        0     0       0.00

Molds
mold  pressed  rated life  maker paid
M      60,000     200,000           0

Parts
customer  part    good  forecast    unit price
Aoba      A     60,000    80,000  discontinued
```

The cost is spread over the forecast of 100,000 pieces, which adds 10 yen to the base price of 100.
When the forecast is cut, 600,000 yen is still owed on 40,000 pieces, so the surcharge goes to 15 yen.
When the part is dropped, the last 300,000 yen is billed at once. Each result names its line of the
journal, and the last three tables are the *statement* of where things stand.

## The words that it uses

- An **account** is what one customer owes and has paid, in any way, for one mold. Customers who share
  a mold each have their own account, which is settled by itself.
- A **surcharge** is what an account adds to the price of each piece, while anything is owed. A
  shipment is billed whole at that price, and anything that it collects over the cost is refunded.
- To **respread** an account is to set its surcharge afresh. What's owed is divided by the pieces that
  the customer's active parts still forecast from the mold, and rounded up to the sen (0.01 yen). A new
  part, a revised forecast, cost or design, a discontinuation, a cap, a payment, a rounding or a share
  of a replacement respreads the accounts that it touches. A shipment doesn't.
- The **last rate** is the surcharge that an account was last given. If money is owed and no forecast
  is left to spread it over, further orders carry that rate.
- A **lump sum** is a bill for all that's still owed on a mold that the customer has stopped using,
  because their last part on it was discontinued or redesigned.
- A **cap** is the most that a customer has agreed that a mold may add to the price of a piece.
- A **true-up** is a bill for all that's still owed on a capped account when its forecast runs out.

## Running the command

    tmp/main example/journal.jsonl          # a longer journal, whose report is example/report.txt
    tmp/main --json example/journal.jsonl   # the same results, for other programs

It reads a journal from a file or standard input, and saves nothing. To go on, add lines to the
journal and run it again. The line numbers tell you which results are new.

If it refuses a line, it says which and why, prints no results and exits with 1. It exits with 2 for a
wrong option or input that it can't read, and with 3 if output was lost.

Each line is a JSON object, whose `type` is one of these. A `?` marks an optional field.

| `type` | Fields | Meaning |
|-|-|-|
| `mold` | `id`, `rated_life`, `costs` | This is a new mold. Its life is in pieces, and `costs` maps each customer to their share in yen. |
| `part` | `id`, `customer`, `base_price`, `forecast`, `molds` | This is a new part. Each piece is pressed once in each of its molds. |
| `ship` | `id`, `part`, `quantity` | Pieces were shipped, at today's unit price. |
| `reject` | `id?`, `shipment`, `quantity` | Pieces of that shipment were rejected. |
| `scrap` | `id?`, `part`, `quantity` | Pieces were rejected at the factory. |
| `forecast` | `part`, `total` | The part has a new forecast for its whole life, including the good pieces already shipped. |
| `cost` | `mold`, `customer`, `cost` | The customer has a new or revised share of the mold's cost. |
| `redesign` | `part`, `molds`, `base_price?` | The part now uses these molds. |
| `discontinue` | `part` | The part is no longer made. |
| `replace` | `id?`, `mold`, `cost`, `rated_life?` | The mold wore out, and this is the new one. It has the old one's rated life if none is given. |
| `cap` | `mold`, `customer`, `per_piece?` | The account has a new cap. With no `per_piece`, its cap is lifted. |
| `payment` | `id`, `mold`, `customer`, `amount?` | The customer pays toward the mold, in whole yen. With no `amount`, they pay all that's owed. |
| `rounding` | `customer`, `to` | The customer's surcharges are rounded to the `"yen"` or the `"sen"` from now on. |

A line is refused if its `id` was already recorded for the same type. So give each `reject`, `scrap`
and `replace` an id, since one that has none counts each time that it's entered.

A payment's `amount` and a cap's `per_piece` may be left out, but a line with `null` there is refused.
In any other optional field, `null` is the same as leaving it out.

The money in the results is for tooling only, and leaves out the parts' base prices. With `--json`, each
bill is a *posting*, for which the customer pays
`surcharge + lump_sum + payment + true_up - refund - reject_credit + already_refunded`.

### Caps and payments

In example/capped.jsonl, Aoba pays 300,000 yen down on a million-yen mold, and agrees a cap of 15 yen.
The part starts at 107.00. When its forecast is cut, it goes to 115.00, where it would have been 118.67
with no cap. That will leave 110,000 yen, which the statement shows as the expected true-up, so that
sales can warn the buyer. The shipment that ends the forecast then bills it.

    head -n 6 example/capped.jsonl | tmp/main    # stops at the cut
    tmp/main example/capped.jsonl                # prints example/capped.txt

With `--json`, each account has `payments`, `true_ups`, `expected_true_up` and, if it has one, `cap`.

### Whole yen

Every customer starts at `"sen"`. For a buyer whose system takes only whole yen, add a `rounding`.

```json
{"type":"mold","id":"M","rated_life":200000,"costs":{"Aoba":1000000}}
{"type":"part","id":"A","customer":"Aoba","base_price":100,"forecast":150000,"molds":["M"]}
{"type":"rounding","customer":"Aoba","to":"yen"}
```

The part goes from 106.67 to 107.00. The choice covers all of Aoba's molds, including later ones, until
their next `rounding`. Each mold's surcharge is rounded up by itself, and base prices stay as entered.

Rounding never passes a cap. Under a cap of 6.80, this part would go down to 106.00, and the true-up
would collect the 100,000 yen that's left.

### Molds that wear out

If a mold gave its rated life, the customers pay for the new one, through their surcharges. If it wore
out early, the maker pays for some or all of it. NOTES.md gives the shares, and the other finer rules.

## Limits

**Corrections**
- Correct a mistake in its own line, and not by a later record. But changing or inserting an earlier
  line can change bills that you've already sent.
- A `cost` that names a new customer opens a new account, even if the name is a misspelling. A `cost`
  never revises a replacement's cost.

**Forecasts**
- A last rate, however high or low, can last until there's a forecast. Meanwhile the statement says
  that the account "needs a forecast".
- A reject can lower a part's forecast, if one of its molds had none left. NOTES.md says when.
- A mold's balance goes on whatever forecast is left, however small, so a reject can send a price far
  up. Say that part A has passed its forecast on two million-yen molds, and part B still forecasts 10
  pieces from one of them. Rejecting 1,000 of A can take B from 100.00 to 716.34. Entering the pieces
  to be made again as a forecast for A brings B back down, to 106.11.

**Replacements**
- Enter a new forecast before a replacement, since a later one doesn't reopen the decision on who
  pays. With no forecast left at all, a replacement is refused, unless it costs nothing or the old mold
  pressed nothing. But the program can't tell that a forecast with some pieces left is stale.
- Scrap and rejects use up a mold's life.
- When a mold wears out early, the maker owes the pieces that it fell short by, or all that any
  customer still forecasts from it if that's less. A replacement that's rated for fewer is refused.
  Enter a stopgap with the life that the maker guarantees.
- A replacement's own rated life doesn't change the shares. Say that a mold rated for 200,000 pieces
  wears out at 190,000, of a forecast of 400,000. The customer pays 95% of the new one, even if that's
  rated for only 10,000, and once it has made those, all of the next.

**Size**
- A journal of a million shipments of 10,000 parts takes 8 to 25 seconds and 1.3 GB, with 20 parts to
  a mold. A record takes longer the more parts have ever used its molds, or customers share them. A
  `rounding` looks through every account, so 10,000 of them over 10,000 accounts take about a second.

## What's proved

The compiler proves that the library keeps these promises, whatever records it's given.

- **Refusals.** A refused record changes nothing, and no record with an id counts twice. A valid record
  is only refused as too large. Recording, pricing and making a statement never crash, given the memory.
- **Records.** The books hold each part, mold and shipment as the records describe it.
- **Cost.** A customer's cost for a mold is their agreed share, plus their shares of replacements.
  After refunds, they never pay more than that.
- **Bills and refunds.** The books show as paid just what was billed, less what was paid back. Any
  excess comes back at once, to the yen.
- **Prices.** An active part's price is its base price plus the surcharges of its molds that aren't yet
  paid for. Every change in that price is announced.
- **Forecasts.** If any forecast is left, its surcharges will recover the cost, unless a cap holds them
  down. Either way, the shipment that ends the forecast leaves nothing owed.
- **Surcharges.** While any forecast is left, a respread sets no higher a surcharge than it needs, apart
  from rounding up. A surcharge is never set at more for one piece than is owed at the time.
- **Caps and true-ups.** A mold never adds more to a price than its cap. A true-up comes only when a
  shipment or a `forecast` record leaves a capped account with no forecast, and it settles the account.
- **Whole yen.** If a customer is quoted in whole yen, each mold adds whole yen to their prices.
- **Lump sums.** None is charged for a mold that one of the customer's active parts uses, or that
  they've never used. Once they've stopped using a mold, nothing is left owed on it.
- **Rejects.** Rejected pieces are credited at the surcharges that they carried. An earlier refund or a
  lump sum can cancel that credit, but a reject never leaves a net bill. Scrap moves no money.
- **Replacements.** The shares add up to the cost. The customers pay at most in proportion to the
  forecast that the old mold wasn't rated to make, and split that by their own forecasts, to within a yen.
- **The statement** gives each account's true totals and expected true-up, and each part's good pieces
  and price.

## What's only tested

- The command is only tested: how it reads the journal, prints the results and exits.
- So is the rest of the statement, and the reason that a refusal gives, unless it's for the repeated id
  of a reject, scrap, replacement or payment.
- Tests show that a record of ordinary size isn't refused as too large.
- They show that a mold remembers its last rate after it's paid off.
- They check which of several refunds a reject's credit uses up, and which customer pays the odd yen of
  a replacement.

In the tests, an auditor keeps separate books from the records alone. In generated journals, every bill,
price, replacement, refusal and statement has to match its own. Their numbers are small, so other tests
try the ends of each range, and years of trade. The range of every number is also checked as the program
runs.

## For programmers

The library is in src/trueup/, and does no input or output. To use it in another project, copy that
folder, since it isn't a package for `stet add`.

`Ledger.record` takes a record, which the code calls an event. It returns an outcome, or fails with a
refusal (see events.stet). `Ledger.unit_price` and `statement.of` say where things stand. This program,
saved in src/, prints `110.00` and then `refund 200`.

```stet
import ./trueup/events { NewMold, NewPart, NewShipment }
import ./trueup/ledger { Ledger }

fn main() {
  var books = Ledger.new()
  mold = NewMold { id: "M", rated_life: 5000, costs: Map.of_pairs([("Aoba", 1000)]) }
  _ = books.record(:mold(mold))

  part = NewPart { id: "A", customer: "Aoba", base_price: 100, forecast: 100, molds: Set.of(["M"]) }
  for change in books.record(:part(part)).prices { Console.print("{change.now}") }

  outcome = books.record(:ship(NewShipment { id: "S1", part: "A", quantity: 120 }))
  for posting in outcome.postings { Console.print("refund {posting.amounts.refund}") }
}
```

`Ledger.record` asks `changes.for_event` what an event would change, and `Ledger.settle` then has
`Account.after` work out the money and the new rate for each account. Those four list their claims under
the headings of "What's proved". The types `Ledger` and `Account` and statement.stet have the other main
claims, and terms.stet defines the words in them. The worked cases are in ledger_tests/, by subject, and
the auditor is in audit.tests.

To check a change, run `stet prove --thorough` and then `stet test --thorough --scripts`.
