// Short ways to write events, ledgers and outcomes, for tests.
import ./account { Amounts }
import ./events {
  Cap, Cost, Discontinuation, Event, Forecast, NewMold, NewPart, NewShipment, Payment, Posting,
  PriceChange, Redesign, Rejection, Replacement, Rounding, Scrap, WornMold,
}
import ./ledger { Ledger }
import ./replacement { Reason }
import ./statement
import ./units { Price, Quantity, RatedLife, Unit, Yen }

// Unless a test says otherwise, the customer is Aoba, a mold is rated for 1,000 pieces, and a
// part's base price is 100 yen.
pub fn mold(id: Text, cost: Yen, rated_life: RatedLife = 1000) -> Event {
  :mold(NewMold { id, rated_life, costs: Map.of_pairs([("Aoba", cost)]) })
}

pub fn part(id: Text, forecast: Quantity, molds: [Text], customer: Text = "Aoba") -> Event {
  :part(NewPart { id, customer, base_price: 100, forecast, molds: Set.of(molds) })
}

pub fn ship(id: Text, part_id: Text, pieces: Quantity) -> Event {
  :ship(NewShipment { id, part: part_id, quantity: pieces })
}

pub fn reject(shipment: Text, pieces: Quantity, id: Text? = none) -> Event {
  :reject(Rejection { id, shipment, quantity: pieces })
}

pub fn scrap(part_id: Text, pieces: Quantity, id: Text? = none) -> Event {
  :scrap(Scrap { id, part: part_id, quantity: pieces })
}

pub fn forecast(part_id: Text, total: Quantity) -> Event {
  :forecast(Forecast { part: part_id, total })
}

pub fn cost(mold_id: Text, customer: Text, amount: Yen) -> Event {
  :cost(Cost { mold: mold_id, customer, cost: amount })
}

pub fn redesign(part_id: Text, molds: [Text], base_price: Price? = none) -> Event {
  :redesign(Redesign { part: part_id, molds: Set.of(molds), base_price })
}

pub fn discontinue(part_id: Text) -> Event { :discontinue(Discontinuation { part: part_id }) }

pub fn worn_out(
  mold_id: Text,
  amount: Yen,
  rated_life: RatedLife? = none,
  id: Text? = none,
) -> Event {
  :replace(WornMold { id, mold: mold_id, cost: amount, rated_life })
}

pub fn cap(mold_id: Text, per_piece: Price?, customer: Text = "Aoba") -> Event {
  :cap(Cap { mold: mold_id, customer, per_piece })
}

pub fn payment(id: Text, mold_id: Text, amount: Yen?, customer: Text = "Aoba") -> Event {
  :payment(Payment { id, mold: mold_id, customer, amount })
}

pub fn rounding(to: Unit, customer: Text = "Aoba") -> Event { :rounding(Rounding { customer, to }) }

pub fn ledger_of(history: [Event]) -> Ledger {
  var books = Ledger.new()
  for event in history { _ = books.record(event) }
  books
}

// Mold M costs 1,000,000 yen and is rated for `life` pieces. Part A uses it, and forecasts
// `pieces`.
pub fn million_yen_mold(life: RatedLife, pieces: Quantity, later: [Event] = []) -> Ledger {
  ledger_of([mold("M", 1_000_000, life), part("A", pieces, ["M"])] + later)
}

pub fn posting(mold_id: Text, amounts: Amounts, customer: Text = "Aoba") -> Posting {
  Posting { mold: mold_id, customer, amounts }
}

pub fn replaced(reason: Reason, maker_pays: Yen, shares: [(Text, Yen)]) -> Replacement {
  Replacement { mold: "M", reason, maker_pays, customers_pay: Map.of_pairs(shares) }
}

pub fn repriced(part_id: Text, was: Price?, now: Price) -> PriceChange {
  PriceChange { part: part_id, was, now }
}

pub fn expected_true_up(books: Ledger) -> Yen { statement.of(books).accounts[0].expected_true_up }
