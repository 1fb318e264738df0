// Numbers at the ends of their ranges may be refused, but must never crash the ledger.
import json
import ./events { Event, Refusal }
import ./helpers {
  cap, cost, discontinue, forecast, ledger_of, mold, part, payment, redesign, reject, rounding,
  scrap, ship, worn_out,
}
import ./statement
import ./units { Price, Quantity, RatedLife, Unit, Yen, max_yen }

type Move =
  | ship(Quantity)
  | reject(shipment: u8, Quantity)
  | forecast(Quantity)
  | cost(Yen)
  | reprice(Price)
  | replace(Yen, RatedLife)
  | cap(Price?)
  | pay(Yen?)
  | round(Unit)
  | drop_other

test "huge numbers are recorded or refused" (moves: List<Move>) {
  var books = ledger_of([mold("M", max_yen), part("A", 1000, ["M"]), part("B", 1, ["M"])])
  for move in moves {
    event = match move {
      :ship(pieces) => ship("{books.shipments.size}", "A", pieces)
      :reject(number, pieces) => reject("{Int(number) % (books.shipments.size + 1)}", pieces)
      :forecast(pieces) => forecast("A", pieces)
      :cost(amount) => cost("M", "Aoba", amount)
      :reprice(amount) => redesign("A", ["M"], amount)
      :replace(amount, life) => worn_out("M", amount, life)
      :cap(per_piece) => cap("M", per_piece)
      :pay(amount) => payment("{books.event_ids.size}", "M", amount)
      :round(to) => rounding(to)
      :drop_other => discontinue("B")
    }

    before = statement.of(books)
    _ = books.record(event) catch Refusal(_) { expect statement.of(books) == before }
    line = statement.of(books).accounts[0]
    billed = line.surcharges + line.lump_sums + line.payments + line.true_ups
    expect line.cost == billed - line.refunds + line.owed
  }
}

const billion = 1_000_000_000

const history_in_billions: List<Event> = [
  // M is revised in every way, and ends in a lump sum.
  mold("M", 10 * billion),
  part("A", 10 * billion, ["M"]),
  ship("S", "A", 4 * billion),
  reject("S", billion),
  scrap("A", billion),
  forecast("A", 20 * billion),
  cost("M", "Aoba", 12 * billion),
  worn_out("M", 8 * billion, billion),
  redesign("A", ["M"], 1_000_000_000),
  discontinue("A"),
  // N ends in a true-up.
  mold("N", 10 * billion),
  payment("P", "N", 3 * billion),
  cap("N", 1_000_000_000),
  part("B", 2, ["N"]),
  ship("T", "B", 2),
  // O is rounded up to the yen, and ends in a refund.
  mold("O", 10 * billion),
  part("C", 3, ["O"]),
  rounding(:yen),
  ship("U", "C", 3),
]

// The claims let any event be refused as too large, and the audited histories are small.
test "every kind of event is accepted at billions of yen and of pieces" {
  [m, n, o] =
    statement.of(ledger_of(history_in_billions)).accounts else panic("there are three molds")
  expect (m.cost, m.surcharges, m.lump_sums) == (20 * billion, 3 * billion, 17 * billion)
  expect (n.surcharges, n.payments, n.true_ups) == (2 * billion, 3 * billion, 5 * billion)
  expect (o.surcharges, o.refunds) == (10 * billion + 2, 2)
}

test "the history in billions leaves out no kind of event" (event: Event) {
  expect history_in_billions.map(kind_of).has(kind_of(event))
}

fn kind_of(event: Event) -> Text { json.parse(json.encode(event)).at("type").text() }

test "the largest cost is recovered to the yen over the largest forecast" {
  most: Quantity = 999_999_999_999_999
  books = ledger_of([mold("M", max_yen), part("A", most, ["M"]), ship("S", "A", most)])
  line = statement.of(books).accounts[0]
  expect (line.surcharges, line.refunds, line.owed) == (max_yen, 0, 0)
}

test "no true-up is expected of a forecast whose surcharge would be too large to hold" {
  many = 100_000_000_000_000
  books = ledger_of([
    mold("M", 0),
    cap("M", 1_000_000),
    part("A", many + 1, ["M"]),
    ship("S", "A", many),
    cost("M", "Aoba", max_yen),
    reject("S", many),
  ])
  line = statement.of(books).accounts[0]
  expect line.surcharge_each == 1_000_000 and line.expected_true_up == 0
}

test "an event is refused if it would make another part's price too large" {
  var books = ledger_of([
    mold("M", 1000),
    part("A", 999, ["M"]),
    part("Dear", 1, ["M"]),
    redesign("Dear", ["M"], 9_999_999_999_998.99),
  ])
  event = each(forecast("A", 998), cost("M", "Aoba", 1001), redesign("A", []), discontinue("A"))
  expect books.record(event) fails Refusal.too_large
  expect books.unit_price("Dear") == 9_999_999_999_999.99
}

test "an event is refused if a mold's forecasts would add up to too much" {
  var books = ledger_of([
    mold("M", 1000),
    part("A", 1, ["M"]),
    ship("S", "A", 1),
    part("Vast", 999_999_999_999_999, ["M"]),
    part("B", 1, []),
    cost("M", "Aoba", 2000),
  ])
  event = each(reject("S", 1), forecast("A", 2), part("C", 1, ["M"]), redesign("B", ["M"]))
  expect books.record(event) fails Refusal.too_large
  expect statement.of(books).accounts[0].status == :recovering
}

test "a record that's refused for the price it would bring doesn't use up its id" {
  var books = ledger_of([mold("M", 0), part("A", 1, ["M"]), scrap("A", 1000)])
  expect books.record(worn_out("M", max_yen, id: "X")) fails Refusal.too_large
  _ = books.record(worn_out("M", 1000, id: "X"))
  expect books.unit_price("A") == 1100
}

test "a rounding that's refused for the price it would bring leaves the customer in sen" {
  var books =
    ledger_of([mold("M", 1), part("A", 100, ["M"]), redesign("A", ["M"], 9_999_999_999_999)])
  expect books.record(rounding(:yen)) fails Refusal.too_large
  _ = books.record(redesign("A", ["M"], 100))
  expect books.unit_price("A") == 100.01
}
