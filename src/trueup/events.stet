// What the sales office tells the ledger, and what it gets back.
import json { Json }
import ./account { Amounts }
import ./replacement { Reason }
import ./units { Price, Quantity, RatedLife, Unit, Yen }

pub type Event =
  | mold(NewMold)
  | part(NewPart)
  | ship(NewShipment)
  | reject(Rejection)
  | scrap(Scrap)
  | forecast(Forecast)
  | cost(Cost)
  | redesign(Redesign)
  | discontinue(Discontinuation)
  | replace(WornMold)
  | cap(Cap)
  | payment(Payment)
  | rounding(Rounding)

pub Event is Json { tag = :member("type") }

// `costs` has each customer's agreed share. Only their parts may use the mold.
pub data NewMold { id: Text, rated_life: RatedLife, costs: Map<Text, Yen> }

// Each piece is pressed once in each of `molds`. `forecast` counts good pieces over the part's
// life.
pub data NewPart {
  id: Text,
  customer: Text,
  base_price: Price,
  forecast: Quantity,
  molds: Set<Text>,
}

pub data NewShipment { id: Text, part: Text, quantity: Quantity }

// Pieces of a shipment that were rejected, however long afterward.
pub data Rejection { id: Text? = none, shipment: Text, quantity: Quantity }

// Pieces that were rejected at the factory. They wear their molds, and are never billed.
pub data Scrap { id: Text? = none, part: Text, quantity: Quantity }

// `total` takes the place of the part's forecast, so it includes the good pieces already shipped.
pub data Forecast { part: Text, total: Quantity }

// Revises a customer's agreed share, as after a final invoice or rework, or agrees a new one.
pub data Cost { mold: Text, customer: Text, cost: Yen }

// From now on, the part is pressed in `molds`. It keeps its base price if none is given.
pub data Redesign { part: Text, molds: Set<Text>, base_price: Price? = none }

pub data Discontinuation { part: Text }

// `cost` and `rated_life` are the new mold's. It has the old one's rated life if none is given.
pub data WornMold { id: Text? = none, mold: Text, cost: Yen, rated_life: RatedLife? = none }

// The most that the mold may add to the price of one of the customer's pieces. It takes the place
// of any earlier cap, and with no `per_piece` it lifts that.
pub data Cap { mold: Text, customer: Text, per_piece: Price? = none }

// Money toward a mold, outside any price. It's all that's owed if no amount is given.
pub data Payment { id: Text, mold: Text, customer: Text, amount: Yen? = none }

// Exports write an empty cell as null, which mustn't lift a cap or bill all that's owed.
pub Cap is Json { null_is_none = false }
pub Payment is Json { null_is_none = false }

// What the customer's surcharges are rounded to from now on, for all of their molds and any that
// they get a share of later. Every customer starts at sen.
pub data Rounding { customer: Text, to: Unit }

pub data Outcome {
  replacement: Replacement? = none,
  postings: List<Posting> = [],
  // These apply from the next shipment on.
  prices: List<PriceChange> = [],
}

pub Outcome is Json

// Who pays for a new mold. The customers' shares aren't billed now, but spread into their prices.
pub data Replacement { mold: Text, reason: Reason, maker_pays: Yen, customers_pay: Map<Text, Yen> }

// Money to bill or pay back to one customer, for one mold.
pub data Posting { mold: Text, customer: Text, amounts: Amounts }

// `was` is none for a new part.
pub data PriceChange { part: Text, was: Price?, now: Price }

// Why an event wasn't recorded.
pub type Refusal =
  | duplicate(Kind, Text)
  | unknown(Kind, Text)
  | no_share(mold: Text, customer: Text)
  | no_shares(customer: Text)
  | discontinued(part: Text)
  | too_many_rejects(shipment: Text, good: Quantity)
  | no_forecast(mold: Text)
  | too_short_lived(mold: Text, work_owed: Quantity)
  | too_large

// Each kind of record has its own ids. One that's given no id counts each time that it's entered.
pub type Kind = mold | part | shipment | reject | scrap | replace | payment

pub Refusal is Shown {
  fn text(self) -> Text {
    match self {
      :duplicate(kind, id) => "{kind.name} {id} is already recorded"
      :unknown(kind, id) => "there's no {kind.name} {id}"
      :no_share(mold, customer) => "{customer} has no agreed share of the cost of mold {mold}"
      :no_shares(customer) => "{customer} has no agreed share of the cost of any mold"
      :discontinued(part) => "part {part} is discontinued"
      :too_many_rejects(shipment, good) => "shipment {shipment} has only {good} left to reject"
      :no_forecast(mold) => "mold {mold} has no forecast left to spread a replacement over"
      :too_short_lived(mold, work_owed) =>
        "mold {mold} wore out early, so its replacement needs a rated life of at least {work_owed}"
      :too_large => "an amount, a price or a quantity would be too large"
    }
  }
}
