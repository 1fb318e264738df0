// Checks a reject, and says what it does to the part's forecast and to each account.
part of changes

fn reject(books: Ledger, rejection: Rejection) -> Change {
  // These are this event's part of `for_event`'s claims, which are much quicker to prove here.
  claim succeeds == is_valid(:reject(rejection), books)
  claim if succeeds {
    every id, _ in result.actions { books.accounts.has(id) }
  }

  claim if succeeds {
    every id, action in result.actions {
      action is :reject(_, billing)
        and billing.refunds_before == refunds_before(:reject(rejection), books.shipments, id.mold)
    }
  }

  claim if succeeds {
    every id: AccountId {
      result.action(id).accrues(books.account(id).surcharge()) == result.earns(books, id)
    }
  }

  claim if succeeds { result.counts_good_pieces(books) }
  claim if succeeds { result.touches_its_molds(books.parts) }
  claim if succeeds { result.restores_only_paid_forecasts(books) }
  claim if succeeds {
    every id: AccountId {
      result.action(id).rejected_rate() == rejected_rate(:reject(rejection), books, id)
    }
  }

  event_id = unused_id(books, :reject, rejection.id)
  pieces = rejection.quantity
  shipment =
    books.shipments.get(rejection.shipment) else fail Refusal.unknown(:shipment, rejection.shipment)
  if pieces > shipment.good { fail Refusal.too_many_rejects(shipment.id, shipment.good) }

  part = books.parts[shipment.part]
  good = part.good - pieces
  forecast = if rejects_stay_out_of_forecast(books, part) {
    min(part.forecast, good)
  } else {
    part.forecast
  }

  Change {
    part: Part { ..part, good, forecast },
    shipment: Shipment { ..shipment, good: shipment.good - pieces },
    actions: reject_actions(part, shipment.surcharges, pieces),
    event_id,
  }
}

// The pieces are credited to the molds that they were billed for. After a design change, today's
// molds may be others. Those get no credit, but any pieces that go back into the forecast are
// theirs.
fn reject_actions(part: Part, billed: [Surcharge], pieces: Quantity) -> Map<AccountId, Action> {
  claim every id: AccountId {
    if id.customer == part.customer
        and (part.molds.has(id.mold) or billed.any(each => each.mold == id.mold)) {
      result.get(id) == Action.reject(pieces, billing_for(billed, id.mold))
    } else {
      not result.has(id)
    }
  }

  var actions = for_each(part.accounts(), :reject(pieces, Billing {}))
  for done, surcharge in billed {
    invariant every id: AccountId {
      if id.customer == part.customer
          and (part.molds.has(id.mold) or billed[..done].any(each => each.mold == id.mold)) {
        actions.get(id) == Action.reject(pieces, billing_for(billed[..done], id.mold))
      } else {
        not actions.has(id)
      }
    }

    id = AccountId { mold: surcharge.mold, customer: part.customer }
    actions[id] = :reject(pieces, surcharge.billing)
  }

  actions
}

// Whether rejected pieces stay out of the part's forecast. If they went back, they alone would have
// to carry a mold's balance, or the surcharge of more pieces than went back.
fn rejects_stay_out_of_forecast(books: Ledger, part: Part) -> Bool {
  proved require identical(books.parts.get(part.id), part)

  claim succeeds and result == keeps_rejects_out(books, part)

  // This is only for speed, since the part's own forecast counts toward each of its molds.
  if not part.is_active or part.remaining() > 0 { return false }

  for id in part.accounts() {
    if (books.accounts[id].owed() > 0 or part.good > part.forecast)
        and books.demand(id).remaining() == 0 {
      return true
    }
  }

  false
}
