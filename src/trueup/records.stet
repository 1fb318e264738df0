// What the ledger remembers of molds, parts and shipments.
import ./account { Billing }
import ./events { Kind }
import ./units { Price, Quantity, RatedLife, Yen }

// Each customer has an account for each mold that they pay toward.
pub data AccountId { mold: Text, customer: Text }

// The id that a reject, a scrap, a replacement or a payment was given.
pub data EventId { kind: Kind, id: Text }

// A replacement keeps the id and the accounts of the mold that it replaces.
pub data Mold {
  id: Text,
  customers: Set<Text>,
  rated_life: RatedLife,
  pressed: Quantity = 0,  // pieces made since it was last replaced, good or not
  maker_paid: Yen = 0,    // toward replacements
}

pub fn Mold.accounts(self) -> List<AccountId> {
  claim every id: AccountId {
    result.has(id) == (id.mold == @id and @customers.has(id.customer))
  }

  claim result == @customers.keys().map(customer => AccountId { mold: @id, customer })

  @customers.map(customer => AccountId { mold: @id, customer })
}

pub data Part {
  id: Text,
  customer: Text,
  base_price: Price,
  forecast: Quantity,
  molds: Set<Text>,
  good: Quantity = 0,  // pieces shipped and not rejected
  is_active: Bool = true,
}

// The good pieces that are still forecast.
pub fn Part.remaining(self) -> Quantity { max(@forecast - @good, 0) }

pub fn Part.accounts(self) -> List<AccountId> {
  claim every id: AccountId {
    result.has(id) == (id.customer == @customer and @molds.has(id.mold))
  }

  claim result == @molds.keys().map(mold => AccountId { mold, customer: @customer })

  @molds.map(mold => AccountId { mold, customer: @customer })
}

pub fn Part.uses_account(self, id: AccountId) -> Bool {
  @is_active and @customer == id.customer and @molds.has(id.mold)
}

pub data Shipment { id: Text, part: Text, good: Quantity, surcharges: List<Surcharge> }

// How a shipment was billed for one mold.
pub data Surcharge { mold: Text, billing: Billing }
