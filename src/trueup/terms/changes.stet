// Terms for what a change has to be like, so that the ledger's claims hold once it's stored.
part of changes

// -- Records --

internal spec fn Change.action(self, id: AccountId) -> Action { @actions.get(id) else :respread }

// A mold, once the change has been stored.
internal spec fn Change.mold(self, molds: Map<Text, Mold>, id: Text) -> Mold? {
  @molds.last_where(mold => mold.id == id) else molds.get(id)
}

// Whether every shipment will still be of a known part, for the same customer.
internal spec fn Change.keeps_customers(self, parts: Map<Text, Part>) -> Bool {
  (if @shipment is some(shipment) { parts.has(shipment.part) })
    and if @part is some(now) and parts.get(now.id) is some(was) { now.customer == was.customer }
}

// Whether each part's count of good pieces moves with its shipments'.
internal spec fn Change.counts_good_pieces(self, books: Ledger) -> Bool {
  every id: Text {
    (books.part_after(@part, id)?.good else 0) - (books.parts.get(id)?.good else 0)
      == if @shipment is some(now) {
        good_in(now, id) - good_in(books.shipments.get(now.id), id)
      } else {
        0
      }
  }
}

// Whether there will be an account for just the agreed shares, and the part uses no others.
internal spec fn Change.keeps_shares(self, books: Ledger) -> Bool {
  every id: AccountId {
    (books.accounts.has(id) or @actions.has(id))
        == has_share(@mold(books.molds, id.mold), id.customer)
      and (books.accounts.has(id)
        or not (belongs_to(@part, id) or was_billed(books.parts, @shipment, id)))
  }
}

// -- Bills and refunds --

// What the change adds to the surcharge on an account's good pieces, in sen.
internal spec fn Change.earns(self, books: Ledger, id: AccountId) -> Int {
  now = @shipment else return 0
  earned_by(books.parts, now, id) - earned_by(books.parts, books.shipments.get(now.id), id)
}

// -- Forecasts --

// Whether a change to a part settles every mold that it had or has, and a shipment bills all the
// pieces that it takes off the forecast. Only an active part's molds can be trued up.
internal spec fn Change.touches_its_molds(self, parts: Map<Text, Part>) -> Bool {
  now = @part else return every id: AccountId { not @action(id).can_true_up() }
  was = parts.get(now.id)
  every id: AccountId {
    (@actions.has(id) or not (belongs_to(was, id) or belongs_to(now, id)))
      and (now.is_active or belongs_to(now, id) == belongs_to(was, id))
      and (now.uses_account(id) or not @action(id).can_true_up())
      and if @action(id) is :ship(pieces) { -pieces <= forecast_added(parts, now, id) <= 0 }
  }
}

// -- Whole yen --

// Whether a choice of rounding respreads all of that customer's accounts, and changes no part.
internal spec fn Change.respreads_for_rounding(self, books: Ledger) -> Bool {
  new = @rounding else return true
  @part is none and every id, _ in books.accounts {
    if id.customer == new.customer { @actions.get(id) == Action.respread }
  }
}

// -- Rejects --

// Whether rejects only give a mold a forecast again if it's paid off, and then all of them go back.
internal spec fn Change.restores_only_paid_forecasts(self, books: Ledger) -> Bool {
  every id: AccountId {
    if @action(id) is :reject(pieces, _) and forecast_left(books.parts, id) == 0 {
      added = forecast_added(books.parts, @part, id)
      added == 0 or (added == pieces and books.account(id).owed() == 0)
    }
  }
}
