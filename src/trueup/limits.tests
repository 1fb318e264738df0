// Numbers at the ends of their ranges may be refused, but must never crash the ledger.
import ./events { Refusal }
import ./helpers {
  cost, discontinue, forecast, ledger_of, mold, part, redesign, reject, ship, worn_out,
}
import ./statement
import ./units { Price, Quantity, RatedLife, Yen, max_yen }

type Move =
  | ship(Quantity)
  | reject(shipment: u8, Quantity)
  | forecast(Quantity)
  | cost(Yen)
  | reprice(Price)
  | replace(Yen, RatedLife)
  | drop_other

test "huge numbers are recorded or refused" (moves: List<Move>) {
  var books = ledger_of([mold("M", max_yen), part("A", 1000, ["M"]), part("B", 1, ["M"])])
  for move in moves {
    event = match move {
      :ship(pieces) => ship("{books.shipments.size}", "A", pieces)
      :reject(number, pieces) => reject("{Int(number) % (books.shipments.size + 1)}", pieces)
      :forecast(pieces) => forecast("A", pieces)
      :cost(amount) => cost("M", "Aoba", amount)
      :reprice(amount) => redesign("A", ["M"], amount)
      :replace(amount, life) => worn_out("M", amount, life)
      :drop_other => discontinue("B")
    }

    before = statement.of(books)
    _ = books.record(event) catch Refusal(_) { expect statement.of(books) == before }
    line = statement.of(books).accounts[0]
    expect line.cost == line.surcharges + line.lump_sums - line.refunds + line.owed
  }
}

test "the largest cost is recovered to the yen over the largest forecast" {
  most: Quantity = 999_999_999_999_999
  books = ledger_of([mold("M", max_yen), part("A", most, ["M"]), ship("S", "A", most)])
  line = statement.of(books).accounts[0]
  expect (line.surcharges, line.refunds, line.owed) == (max_yen, 0, 0)
}
