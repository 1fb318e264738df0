// Checks each kind of event against the ledger, and says what it would change.
import decimal
import ./account { Action, Billing }
import ./events {
  Cap, Cost, Event, Forecast, Kind, NewMold, NewPart, NewShipment, Payment, Redesign, Refusal,
  Rejection, Replacement, Rounding, Scrap, WornMold,
}
import ./ledger { Ledger }
import ./records { AccountId, EventId, Mold, Part, Shipment, Surcharge }
import ./replacement
import ./terms {
  agreed_cap, agreed_payment, agreed_share, belongs_to, billed_rate, billing_for,
  charges_only_extra_work, design, earned_by, event_id_of, follows_all_refunds, forecast_added,
  forecast_left, good_in, has_share, is_paid_by_wear, is_split_by_forecast, is_valid,
  keeps_rejects_out, maker_share, next_design, refunds_before, rejected_rate, replacement_share,
  respreads, ships_or_forecasts, total_forecast, was_billed, wear_follows,
}
import ./units { Quantity, RatedLife, Sen, TooLarge, Yen, quantity, yen }

part changes/rejecting, changes/replacing, terms/changes

// The records to store, whether they're new or not, and what to do to each account.
internal data Change {
  molds: List<Mold> = [],
  part: Part? = none,
  shipment: Shipment? = none,
  actions: Map<AccountId, Action> = Map(),
  replacement: Replacement? = none,
  event_id: EventId? = none,
  rounding: Rounding? = none,
}

// Its claims are what `Ledger.record` needs to prove those under the same headings.
internal fn for_event(books: Ledger, event: Event) -> Change {
  // -- Refusals --

  claim never panics

  // A valid event can only be refused for its size, and an invalid one is never accepted.
  claim if is_valid(event, books) { succeeds or fails TooLarge } else { fails }

  // An id that's been used is refused as a duplicate, and a new one is used up.
  claim if event_id_of(event) is some(given) and books.event_ids.has(given) {
    fails Refusal.duplicate(given.kind, given.id)
  }

  claim if succeeds { result.event_id == event_id_of(event) }

  // -- Records --

  // Each part is as the events have described it, and keeps its customer.
  claim if succeeds {
    every id: Text {
      identical(design(books.part_after(result.part, id)), next_design(books, event, id))
    }
  }

  claim if succeeds { result.keeps_customers(books.parts) }

  // A part's good pieces move with its shipments'.
  claim if succeeds { result.counts_good_pieces(books) }

  // Molds come only from the events that name them, and are worn by just what they press.
  claim if succeeds {
    every id: Text {
      (result.mold(books.molds, id) is not none)
        == (books.molds.has(id) or (event is :mold(new) and new.id == id))
    }
  }

  claim if succeeds {
    every id: Text {
      if result.mold(books.molds, id) is some(mold) {
        wear_follows(books.molds.get(id), mold, event, books.parts)
      }
    }
  }

  // There's an account for each agreed share, and for nothing else.
  claim if succeeds { result.keeps_shares(books) }
  claim if succeeds {
    every id, _ in result.actions {
      books.accounts.has(id) or agreed_share(event, id) is not none
    }
  }

  // A shipment is stored with today's surcharges, and only a reject of its own changes it.
  claim if succeeds {
    match event {
      :ship(new) => result.shipment is some(now)
        and now.id == new.id
        and now.part == new.part
        and now.good == new.quantity
        and not books.shipments.has(new.id)
        and every id: AccountId {
          billed_rate(books.parts, now, id)
            == if belongs_to(books.parts.get(new.part), id) {
              books.account(id).surcharge()
            } else {
              0
            }
        }
      :reject(rejection) => books.shipments.get(rejection.shipment) is some(was)
        and result.shipment is some(now)
        and now == Shipment { ..was, good: now.good }
        and now.good == was.good - rejection.quantity
      else => result.shipment is none
    }
  }

  // -- Cost --

  // An account's cost changes only by an agreed share, or by its share of a replacement.
  claim if succeeds {
    every id: AccountId { result.action(id).new_cost() == agreed_share(event, id) }
  }

  claim if succeeds {
    every id: AccountId {
      result.action(id).added_cost() == replacement_share(result.replacement, id)
    }
  }

  // -- Bills and refunds --

  // An account's surcharges move with those of its good pieces.
  claim if succeeds {
    every id: AccountId {
      result.action(id).accrues(books.account(id).surcharge()) == result.earns(books, id)
    }
  }

  // A payment goes whole to its own account, and to no other.
  claim if succeeds {
    every id: AccountId {
      result.action(id).payment(books.account(id).owed())
        == agreed_payment(event, id, books.account(id).owed())
    }
  }

  // -- Forecasts --

  // A change to a part reaches every account whose forecast it could move. Lump sums and true-ups
  // rely on that too.
  claim if succeeds { result.touches_its_molds(books.parts) }

  // -- Surcharges --

  // Just the accounts that the event should respread are respread, and a shipment only ships.
  claim if succeeds {
    every id: AccountId {
      respreads(event, result.replacement, books, id)
        == (result.actions.has(id) and result.action(id).respreads())
    }
  }

  claim if succeeds and event is :ship(_) {
    every _, action in result.actions { action is :ship(_) }
  }

  // -- Caps and true-ups --

  // Only a `cap` record changes a cap. It changes no part, and so brings no lump sum.
  claim if succeeds {
    every id: AccountId {
      result.action(id).next_cap(books.account(id).cap)
        == agreed_cap(event, id, books.account(id).cap)
    }
  }

  claim if succeeds and event is :cap(_) { result.part is none }

  // Only a shipment or a forecast can bring a true-up, and only on its own part's molds.
  claim if succeeds {
    every id: AccountId {
      result.action(id).can_true_up() == ships_or_forecasts(event, books.parts, id)
    }
  }

  // -- Whole yen --

  // Only a `rounding` record changes a customer's choice, and it respreads all their accounts.
  claim if succeeds {
    if event is :rounding(new) { result.rounding == new } else { result.rounding is none }
  }

  claim if succeeds { result.respreads_for_rounding(books) }

  // -- Rejects --

  // A reject credits just its pieces, at the rates that they carried.
  claim if succeeds and event is :reject(rejection) {
    every _, action in result.actions {
      action is :reject(pieces, _) and pieces == rejection.quantity
    }
  }

  claim if succeeds {
    every id: AccountId {
      result.action(id).rejected_rate() == rejected_rate(event, books, id)
    }
  }

  // A shipment remembers how many refunds came before it, and its rejects can't use those.
  claim if succeeds and event is :ship(_) {
    result.shipment is some(now) and follows_all_refunds(now, books)
  }

  claim if succeeds {
    every id, action in result.actions {
      action.refunds_before() == refunds_before(event, books.shipments, id.mold)
    }
  }

  // A reject changes only its part's good pieces and forecast. If a mold had no forecast left, the
  // pieces go back into it only if it's paid off.
  claim if succeeds and event is :reject(_) {
    result.part is some(now)
      and books.parts.get(now.id) is some(was)
      and identical(now, Part { ..was, good: now.good, forecast: now.forecast })
  }

  claim if succeeds { result.restores_only_paid_forecasts(books) }

  // Scrap reaches no account.
  claim if succeeds and event is :scrap(_) { result.actions.is_empty() }

  // -- Replacements --

  // A replacement is paid for by the wear and the forecasts on the books.
  claim if succeeds { (result.replacement is not none) == (event is :replace(_)) }
  claim if succeeds and event is :replace(worn) {
    result.replacement is some(new)
      and new.mold == worn.mold
      and books.molds.get(worn.mold) is some(mold)
      and is_paid_by_wear(new, worn.cost, mold, total_forecast(books.parts, mold))
      and charges_only_extra_work(new, worn.cost, mold, total_forecast(books.parts, mold))
      and is_split_by_forecast(new, mold, books.parts)
  }

  // A mold adds up what the maker has paid toward its replacements.
  claim if succeeds {
    every id: Text {
      if result.mold(books.molds, id) is some(mold) {
        mold.maker_paid
          == (books.molds.get(id)?.maker_paid else 0) + maker_share(result.replacement, id)
      }
    }
  }

  match event {
    :mold(new) => add_mold(books, new)
    :part(new) => add_part(books, new)
    :ship(new) => ship(books, new)
    :reject(rejection) => reject(books, rejection)
    :scrap(loss) => scrap(books, loss)
    :forecast(revision) => revise_forecast(books, revision)
    :cost(revision) => revise_cost(books, revision)
    :redesign(revision) => redesign(books, revision)
    :discontinue(notice) => discontinue(books, notice.part)
    :replace(worn) => replace_mold(books, worn)
    :cap(cap) => set_cap(books, cap)
    :payment(payment) => pay(books, payment)
    :rounding(rounding) => set_rounding(books, rounding)
  }
}

fn add_mold(books: Ledger, new: NewMold) -> Change {
  claim succeeds == is_valid(:mold(new), books)
  claim if succeeds {
    every id: AccountId {
      if id.mold == new.id and new.costs.get(id.customer) is some(cost) {
        result.actions.get(id) == Action.set_cost(cost)
      } else {
        not result.actions.has(id)
      }
    }
  }

  if books.molds.has(new.id) { fail Refusal.duplicate(:mold, new.id) }

  var actions = Map<AccountId, Action>()
  for customer, cost in new.costs {
    actions[AccountId { mold: new.id, customer }] = :set_cost(cost)
  }

  mold = Mold { id: new.id, customers: Set.of(new.costs.keys()), rated_life: new.rated_life }
  Change { molds: [mold], actions }
}

fn add_part(books: Ledger, new: NewPart) -> Change {
  if books.parts.has(new.id) { fail Refusal.duplicate(:part, new.id) }

  part = Part {
    id: new.id,
    customer: new.customer,
    base_price: new.base_price,
    forecast: new.forecast,
    molds: new.molds,
  }

  check_shares(books, part)
  Change { part, actions: for_each(part.accounts(), :respread) }
}

fn ship(books: Ledger, new: NewShipment) -> Change {
  claim if succeeds {
    result.shipment is some(shipment) and every id: AccountId {
      billed_rate(books.parts, shipment, id)
        == if belongs_to(books.parts.get(new.part), id) { books.account(id).surcharge() } else { 0 }
    }
  }

  claim if succeeds {
    every id: AccountId {
      result.action(id).accrues(books.account(id).surcharge()) == result.earns(books, id)
    }
  }

  claim if succeeds {
    result.shipment is some(shipment) and follows_all_refunds(shipment, books)
  }

  if books.shipments.has(new.id) { fail Refusal.duplicate(:shipment, new.id) }

  part = active_part(books, new.part)
  accounts = part.accounts()
  surcharges =
    accounts.map(id => Surcharge { mold: id.mold, billing: books.accounts[id].billing() })
  Change {
    molds: worn_molds(books, part, new.quantity),
    part: Part { ..part, good: quantity(part.good + new.quantity) },
    shipment: Shipment { id: new.id, part: part.id, good: new.quantity, surcharges },
    actions: for_each(accounts, :ship(new.quantity)),
  }
}

fn scrap(books: Ledger, loss: Scrap) -> Change {
  event_id = unused_id(books, :scrap, loss.id)
  Change { molds: worn_molds(books, active_part(books, loss.part), loss.quantity), event_id }
}

fn revise_forecast(books: Ledger, revision: Forecast) -> Change {
  part = active_part(books, revision.part)
  Change {
    part: Part { ..part, forecast: revision.total },
    actions: for_each(part.accounts(), :reforecast),
  }
}

fn revise_cost(books: Ledger, revision: Cost) -> Change {
  var mold = copy find_mold(books, revision.mold)
  mold.customers.add(revision.customer)
  id = AccountId { mold: revision.mold, customer: revision.customer }
  Change { molds: [mold], actions: for_each([id], :set_cost(revision.cost)) }
}

fn redesign(books: Ledger, revision: Redesign) -> Change {
  before = active_part(books, revision.part)
  part = Part {
    ..before,
    molds: revision.molds,
    base_price: revision.base_price else before.base_price,
  }

  check_shares(books, part)
  Change { part, actions: for_each(before.accounts() + part.accounts(), :respread) }
}

fn discontinue(books: Ledger, part_id: Str) -> Change {
  part = active_part(books, part_id)
  Change { part: Part { ..part, is_active: false }, actions: for_each(part.accounts(), :respread) }
}

fn set_cap(books: Ledger, cap: Cap) -> Change {
  id = AccountId { mold: cap.mold, customer: cap.customer }
  check_share(books, id)
  Change { actions: for_each([id], :set_cap(cap.per_piece.map(most => Sen(most.units)))) }
}

fn pay(books: Ledger, payment: Payment) -> Change {
  event_id = unused_id(books, :payment, payment.id)
  id = AccountId { mold: payment.mold, customer: payment.customer }
  check_share(books, id)
  Change { actions: for_each([id], :pay(payment.amount)), event_id }
}

fn set_rounding(books: Ledger, rounding: Rounding) -> Change {
  claim succeeds == is_valid(:rounding(rounding), books)
  claim if succeeds {
    every id: AccountId {
      if id.customer == rounding.customer and books.accounts.has(id) {
        result.actions.get(id) == Action.respread
      } else {
        not result.actions.has(id)
      }
    }
  }

  var actions = Map<AccountId, Action>()
  for id, _ in books.accounts {
    if id.customer == rounding.customer { actions[id] = :respread }
  }

  if actions.is_empty() { fail Refusal.no_shares(rounding.customer) }
  Change { actions, rounding }
}

// Call this before any other check, since the first entry of a record can make its repeat wrong in
// other ways too.
fn unused_id(books: Ledger, kind: Kind, id: Text?) -> EventId? {
  given = EventId { kind, id: try id }
  if books.event_ids.has(given) { fail Refusal.duplicate(kind, given.id) }
  given
}

fn find_mold(books: Ledger, id: Str) -> read Mold {
  books.molds.get(id) else fail Refusal.unknown(:mold, id)
}

fn active_part(books: Ledger, id: Str) -> read Part {
  part = books.parts.get(id) else fail Refusal.unknown(:part, id)
  if not part.is_active { fail Refusal.discontinued(id) }
  part
}

// Without an agreed share, even one of zero, a misspelled customer would get the mold for free.
fn check_shares(books: Ledger, part: Part) {
  claim succeeds == every mold in part.molds {
    books.accounts.has(AccountId { mold, customer: part.customer })
  }

  for id in part.accounts() { check_share(books, id) }
}

fn check_share(books: Ledger, id: AccountId) {
  if not books.molds.has(id.mold) { fail Refusal.unknown(:mold, id.mold) }
  if not books.accounts.has(id) { fail Refusal.no_share(id.mold, id.customer) }
}

// The part's molds, after they've pressed this many more pieces.
fn worn_molds(books: Ledger, part: Part, pieces: Quantity) -> List<Mold> {
  claim if succeeds {
    every id: Text {
      if result.last_where(mold => mold.id == id) is some(now) {
        part.molds.has(id)
          and books.molds.get(id) is some(was)
          and now.pressed == was.pressed + pieces
          and identical(now, Mold { ..was, pressed: now.pressed })
      } else {
        not part.molds.has(id)
      }
    }
  }

  part.molds.map(id => Mold {
    ..books.molds[id],
    pressed: quantity(books.molds[id].pressed + pieces),
  })
}

fn for_each(accounts: [AccountId], action: Action) -> Map<AccountId, Action> {
  claim every id: AccountId {
    if accounts.has(id) { result.get(id) == action } else { not result.has(id) }
  }

  Map.of(accounts, id => (id, action))
}
