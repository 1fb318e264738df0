// The terms that the ledger's claims are written in. None of this runs, so it's slow and plain.
import ./account { Account, Amounts }
import ./events { Event, Posting, Replacement }
import ./records { AccountId, Part, Shipment, Surcharge }
import ./units { Price, Yen }

// The share of a mold's cost that this event agrees for an account, if it agrees one.
pub spec fn agreed_share(event: Event, id: AccountId) -> Yen? {
  if event is :mold(new) and new.id == id.mold { return new.costs.get(id.customer) }
  if event is :cost(new) and new.mold == id.mold and new.customer == id.customer { return new.cost }
  none
}

// What an outcome says that an account pays toward a new mold.
pub spec fn replacement_share(replacement: Replacement?, id: AccountId) -> Int {
  if replacement is some(new) and new.mold == id.mold {
    new.customers_pay.get(id.customer) else 0
  } else {
    0
  }
}

// Whether the part is that customer's, and is or last was pressed in that mold.
pub spec fn belongs_to(part: Part?, id: AccountId) -> Bool {
  part is some(known) and known.customer == id.customer and known.molds.has(id.mold)
}

pub spec fn is_in_use(parts: Map<Text, Part>, id: AccountId) -> Bool {
  any _, part in parts { part.is_active and belongs_to(part, id) }
}

// The pieces that one part still forecasts from an account's mold.
pub spec fn wanted(part: Part?, id: AccountId) -> Int {
  if part is some(known) and known.is_active and belongs_to(known, id) {
    max(known.forecast - known.good, 0)
  } else {
    0
  }
}

// The pieces that all of the customer's parts still forecast from the mold.
pub spec fn forecast_left(parts: Map<Text, Part>, id: AccountId) -> Int {
  claim result >= 0

  parts.entry_list().sum(entry => wanted(entry.value, id))
}

// How much storing `changed` would add to that.
pub spec fn forecast_added(parts: Map<Text, Part>, changed: Part?, id: AccountId) -> Int {
  if changed is some(new) { wanted(new, id) - wanted(parts.get(new.id), id) } else { 0 }
}

// The surcharge, in sen, that each piece of a shipment carried for an account.
pub spec fn billed_rate(parts: Map<Text, Part>, shipment: Shipment, id: AccountId) -> Int {
  if parts.get(shipment.part) is some(part) and part.customer == id.customer {
    rate_for(shipment.surcharges, id.mold)
  } else {
    0
  }
}

pub spec fn rate_for(surcharges: [Surcharge], mold: Text) -> Int {
  opaque

  claim result >= 0

  surcharges.last_where(each => each.mold == mold)?.rate else 0
}

// The surcharge, in sen, on one shipment's good pieces.
pub spec fn earned_by(parts: Map<Text, Part>, shipment: Shipment?, id: AccountId) -> Int {
  claim result >= 0

  if shipment is some(known) { known.good * billed_rate(parts, known, id) } else { 0 }
}

// The surcharge, in sen, on all good pieces.
pub spec fn earned(parts: Map<Text, Part>, shipments: Map<Text, Shipment>, id: AccountId) -> Int {
  opaque

  shipments.entry_list().sum(entry => earned_by(parts, entry.value, id))
}

// A change to a part moves no surcharge to another account, as long as it keeps its customer.
pub proof fn earned_goes_by_customer(
  was: Map<Text, Part>,
  now: Map<Text, Part>,
  shipments: Map<Text, Shipment>,
  id: AccountId,
) {
  require every _, shipment in shipments {
    was.get(shipment.part)?.customer == now.get(shipment.part)?.customer
  }

  claim earned(was, shipments, id) == earned(now, shipments, id)
}

// How many of a shipment's pieces this event rejects.
pub spec fn rejected(event: Event, shipment_id: Text) -> Int {
  if event is :reject(rejection) and rejection.shipment == shipment_id {
    rejection.quantity
  } else {
    0
  }
}

// What an outcome says to bill or pay back for one account.
pub spec fn amounts_for(postings: [Posting], id: AccountId) -> Amounts {
  postings.first_where(each => each.mold == id.mold and each.customer == id.customer)?.amounts
    else Amounts {}
}

// A part's unit price, in sen: its base price, and its customer's surcharge for each of its molds.
pub spec fn quote(accounts: Map<AccountId, Account>, part: Part) -> Int {
  opaque

  part.base_price.units + part.molds.keys()
    .sum(mold => surcharge_of(accounts.get(AccountId { mold, customer: part.customer })))
}

// A mold that's paid for adds nothing to a price.
pub spec fn surcharge_of(balance: Account?) -> Int {
  if balance is some(known) and known.recovered() < known.cost() { known.rate } else { 0 }
}

// Whether this is the part's unit price. Only an active part has one.
pub spec fn is_quoted(accounts: Map<AccountId, Account>, part: Part?, price: Price?) -> Bool {
  if part is some(known) and known.is_active {
    price is some(amount) and amount.units == quote(accounts, known)
  } else {
    price is none
  }
}
