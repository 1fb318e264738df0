// The terms that the ledger's claims are written in. None of this runs, so it's slow and plain.
import ./events { Event, Replacement }
import ./records { AccountId }
import ./units { Yen }

// The share of a mold's cost that this event agrees for an account, if it agrees one.
pub spec fn agreed_share(event: Event, id: AccountId) -> Yen? {
  if event is :mold(new) and new.id == id.mold { return new.costs.get(id.customer) }
  if event is :cost(new) and new.mold == id.mold and new.customer == id.customer { return new.cost }
  none
}

// What an outcome says that an account pays toward a new mold.
pub spec fn replacement_share(replacement: Replacement?, id: AccountId) -> Int {
  if replacement is some(new) and new.mold == id.mold {
    new.customers_pay.get(id.customer) else 0
  } else {
    0
  }
}
