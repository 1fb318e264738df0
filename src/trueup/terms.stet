// The terms that the claims are written in. None of this runs, so it's slow and plain, and it's
// kept apart from the code that it checks.
//
// This file has the terms for events and the books, under the same headings as the claims. The rest
// are in terms/, since they're methods or see private fields:
// - account.stet is about one account, and one action on it.
// - changes.stet is about what a change has to be like.
// - ledger.stet is about how the books will stand once a change is stored.
import ./account { Account, Amounts, Billing }
import ./events { Event, Posting, Replacement }
import ./ledger { Ledger }
import ./records { AccountId, EventId, Mold, Part, Shipment, Surcharge }
import ./statement { AccountLine }
import ./units { Price, Quantity, Sen, Unit, Yen }

// -- Refusals --

// Whether an event makes sense on these books, whatever the size of its numbers.
pub spec fn is_valid(event: Event, books: Ledger) -> Bool {
  opaque

  if event_id_of(event) is some(id) and books.event_ids.has(id) { return false }

  match event {
    :mold(new) => not books.molds.has(new.id)
    :part(new) => not books.parts.has(new.id) and may_use(books, new.customer, new.molds)
    :ship(new) => not books.shipments.has(new.id) and is_active(books, new.part)
    :reject(new) =>
      books.shipments.get(new.shipment) is some(shipment) and new.quantity <= shipment.good
    :scrap(loss) => is_active(books, loss.part)
    :forecast(new) => is_active(books, new.part)
    :cost(new) => books.molds.has(new.mold)
    :redesign(new) =>
      is_active(books, new.part) and may_use(books, books.parts[new.part].customer, new.molds)
    :discontinue(notice) => is_active(books, notice.part)
    // With no forecast left, the new mold has to be free, or the old one unused. A rated life has
    // to cover the old one's shortfall, or else the forecast.
    :replace(worn) => books.molds.get(worn.mold) is some(mold)
      and (total_forecast(books.parts, mold) > 0 or worn.cost == 0 or mold.pressed == 0)
      and if worn.rated_life is some(life) {
        mold.pressed + life >= mold.rated_life or life >= total_forecast(books.parts, mold)
      }
    :cap(new) => has_share(books.molds.get(new.mold), new.customer)
    :payment(new) => has_share(books.molds.get(new.mold), new.customer)
    :rounding(new) => any id, _ in books.accounts { id.customer == new.customer }
  }
}

spec fn is_active(books: Ledger, part_id: Text) -> Bool {
  books.parts.get(part_id) is some(part) and part.is_active
}

spec fn may_use(books: Ledger, customer: Text, molds: Set<Text>) -> Bool {
  every mold in molds { has_share(books.molds.get(mold), customer) }
}

// The id of a reject, a scrap, a replacement or a payment, if it has one.
pub spec fn event_id_of(event: Event) -> EventId? {
  match event {
    :reject(rejection) if rejection.id is some(id) => EventId { kind: :reject, id }
    :scrap(loss) if loss.id is some(id) => EventId { kind: :scrap, id }
    :replace(worn) if worn.id is some(id) => EventId { kind: :replace, id }
    :payment(new) => EventId { kind: :payment, id: new.id }
    else => none
  }
}

// -- Records --

// Whether the part is that customer's, and is or last was pressed in that mold.
pub spec fn belongs_to(part: Part?, id: AccountId) -> Bool {
  part is some(known) and known.customer == id.customer and known.molds.has(id.mold)
}

pub spec fn is_in_use(parts: Map<Text, Part>, id: AccountId) -> Bool {
  any _, part in parts { part.is_active and belongs_to(part, id) }
}

// What's been agreed for a part, which is all of it but its count of good pieces.
pub spec fn design(part: Part?) -> Part? {
  if part is some(known) { Part { ..known, good: 0 } } else { none }
}

// A part's design after this event, given the books before it.
pub spec fn next_design(books: Ledger, event: Event, id: Text) -> Part? {
  if event is :reject(rejection)
      and books.shipments.get(rejection.shipment)?.part == id
      and books.parts.get(id) is some(part)
      and keeps_rejects_out(books, part)
      and Quantity.of(part.good - rejection.quantity) is some(good) {
    return design(Part { ..part, forecast: min(part.forecast, good) })
  }

  was = design(books.parts.get(id))
  match (event, was) {
    (:part(new), _) if new.id == id => Part {
      id,
      customer: new.customer,
      base_price: new.base_price,
      forecast: new.forecast,
      molds: new.molds,
    }
    (:forecast(new), some(part)) if new.part == id => Part { ..part, forecast: new.total }
    (:redesign(new), some(part)) if new.part == id => Part {
      ..part,
      molds: new.molds,
      base_price: new.base_price else part.base_price,
    }
    (:discontinue(notice), some(part)) if notice.part == id => Part { ..part, is_active: false }
    else => was
  }
}

// The pieces of a part that were shipped and not rejected.
pub spec fn good_pieces(shipments: Map<Text, Shipment>, part_id: Text) -> Int {
  claim every _, shipment in shipments { good_in(shipment, part_id) <= result }

  shipments.entry_list().sum(entry => good_in(entry.value, part_id))
}

pub spec fn good_in(shipment: Shipment?, part_id: Text) -> Int {
  if shipment is some(known) and known.part == part_id { known.good } else { 0 }
}

pub spec fn has_share(mold: Mold?, customer: Text) -> Bool {
  mold is some(known) and known.customers.has(customer)
}

// Whether a mold's rated life and wear are what this event makes them.
pub spec fn wear_follows(was: Mold?, now: Mold, event: Event, parts: Map<Text, Part>) -> Bool {
  before = was
    else return event is :mold(new)
      and new.id == now.id
      and now.rated_life == new.rated_life
      and now.pressed == 0

  if event is :replace(worn) and worn.mold == now.id {
    return now.rated_life == (worn.rated_life else before.rated_life) and now.pressed == 0
  }

  now.rated_life == before.rated_life
    and now.pressed == before.pressed + pressed_by(event, parts, now.id)
}

// How many pieces this event presses in a mold, whether they're good or not.
pub spec fn pressed_by(event: Event, parts: Map<Text, Part>, mold: Text) -> Int {
  match event {
    :ship(new) if parts.get(new.part) is some(part) and part.molds.has(mold) => new.quantity
    :scrap(loss) if parts.get(loss.part) is some(part) and part.molds.has(mold) => loss.quantity
    else => 0
  }
}

// The surcharge, in sen, that each piece of a shipment carried for an account.
pub spec fn billed_rate(parts: Map<Text, Part>, shipment: Shipment, id: AccountId) -> Int {
  if parts.get(shipment.part) is some(part) and part.customer == id.customer {
    billing_for(shipment.surcharges, id.mold).rate
  } else {
    0
  }
}

// Whether a shipment carried a surcharge for an account, even one of zero.
pub spec fn was_billed(parts: Map<Text, Part>, shipment: Shipment?, id: AccountId) -> Bool {
  shipment is some(known)
    and parts.get(known.part)?.customer == id.customer
    and any each in known.surcharges { each.mold == id.mold }
}

pub spec fn billing_for(surcharges: [Surcharge], mold: Text) -> Billing {
  opaque

  surcharges.last_where(each => each.mold == mold)?.billing else Billing {}
}

// -- Cost --

// The share of a mold's cost that this event agrees for an account, if it agrees one.
pub spec fn agreed_share(event: Event, id: AccountId) -> Yen? {
  if event is :mold(new) and new.id == id.mold { return new.costs.get(id.customer) }
  if event is :cost(new) and new.mold == id.mold and new.customer == id.customer { return new.cost }
  none
}

// What an outcome says that an account pays toward a new mold.
pub spec fn replacement_share(replacement: Replacement?, id: AccountId) -> Int {
  if replacement is some(new) and new.mold == id.mold {
    new.customers_pay.get(id.customer) else 0
  } else {
    0
  }
}

// -- Bills and refunds --

// What an outcome says to bill or pay back for one account.
pub spec fn amounts_for(postings: [Posting], id: AccountId) -> Amounts {
  postings.first_where(each => each.mold == id.mold and each.customer == id.customer)?.amounts
    else Amounts {}
}

// What an outcome's postings say that one account pays in all.
pub spec fn posted(list: [Posting], id: AccountId) -> Int {
  list.sum(each => if each.mold == id.mold and each.customer == id.customer {
    each.amounts.net()
  } else {
    0
  })
}

pub spec fn times_posted(list: [Posting], id: AccountId) -> Int {
  list.count(each => each.mold == id.mold and each.customer == id.customer)
}

// The surcharge, in sen, on all good pieces.
pub spec fn earned(parts: Map<Text, Part>, shipments: Map<Text, Shipment>, id: AccountId) -> Int {
  opaque

  claim every shipment_id: Text { earned_by(parts, shipments.get(shipment_id), id) <= result }

  shipments.entry_list().sum(entry => earned_by(parts, entry.value, id))
}

// The surcharge, in sen, on one shipment's good pieces.
pub spec fn earned_by(parts: Map<Text, Part>, shipment: Shipment?, id: AccountId) -> Int {
  claim result >= 0

  if shipment is some(known) { known.good * billed_rate(parts, known, id) } else { 0 }
}

// A change to a part moves no surcharge to another account, as long as it keeps its customer.
pub proof fn earned_goes_by_customer(
  was: Map<Text, Part>,
  now: Map<Text, Part>,
  shipments: Map<Text, Shipment>,
  id: AccountId,
) {
  require every _, shipment in shipments {
    was.get(shipment.part)?.customer == now.get(shipment.part)?.customer
  }

  claim earned(was, shipments, id) == earned(now, shipments, id)
}

// What this event pays toward an account on which `owed` is owed.
pub spec fn agreed_payment(event: Event, id: AccountId, owed: Int) -> Int {
  if event is :payment(new) and new.mold == id.mold and new.customer == id.customer {
    new.amount else owed
  } else {
    0
  }
}

// -- Prices --

// Whether this is the part's unit price. Only an active part has one.
pub spec fn is_quoted(accounts: Map<AccountId, Account>, part: Part?, price: Price?) -> Bool {
  if part is some(known) and known.is_active {
    price is some(amount) and amount.units == quote(accounts, known)
  } else {
    price is none
  }
}

// A part's unit price, in sen: its base price, and its customer's surcharge for each of its molds.
pub spec fn quote(accounts: Map<AccountId, Account>, part: Part) -> Int {
  opaque

  part.base_price.units + part.molds.keys()
    .sum(mold => surcharge_of(accounts.get(AccountId { mold, customer: part.customer })))
}

// A mold that's paid for adds nothing to a price.
pub spec fn surcharge_of(balance: Account?) -> Int {
  if balance is some(known) and known.recovered() < known.cost() { known.rate } else { 0 }
}

// -- Forecasts --

// The pieces that one part still forecasts from an account's mold.
pub spec fn wanted(part: Part?, id: AccountId) -> Int {
  if part is some(known) and known.is_active and belongs_to(known, id) {
    max(known.forecast - known.good, 0)
  } else {
    0
  }
}

// The pieces that all of the customer's parts still forecast from the mold.
pub spec fn forecast_left(parts: Map<Text, Part>, id: AccountId) -> Int {
  claim result >= 0
  claim every _, part in parts { wanted(part, id) <= result }

  parts.entry_list().sum(entry => wanted(entry.value, id))
}

// How much storing `changed` would add to that.
pub spec fn forecast_added(parts: Map<Text, Part>, changed: Part?, id: AccountId) -> Int {
  if changed is some(new) { wanted(new, id) - wanted(parts.get(new.id), id) } else { 0 }
}

// The pieces that all customers still forecast from a mold.
pub spec fn total_forecast(parts: Map<Text, Part>, mold: Mold) -> Int {
  mold.customers.keys().sum(customer => forecast_left(parts, AccountId { mold: mold.id, customer }))
}

// Whether this many more pieces would recover the cost, unless there are none or the cap prevents
// it.
pub spec fn is_on_course(balance: Account, pieces: Int, unit: Unit) -> Bool {
  opaque
  pieces == 0 or balance.is_covered_by(pieces) or balance.is_at_cap(unit)
}

// -- Surcharges --

// Whether an event, and any replacement that it brought, should set an account's rate afresh.
pub spec fn respreads(
  event: Event,
  replacement: Replacement?,
  books: Ledger,
  id: AccountId,
) -> Bool {
  opaque

  match event {
    :mold(_) | :cost(_) => agreed_share(event, id) is not none
    :part(new) => new.customer == id.customer and new.molds.has(id.mold)
    :forecast(new) => belongs_to(books.parts.get(new.part), id)
    :redesign(new) => books.parts.get(new.part) is some(part)
      and part.customer == id.customer
      and (part.molds.has(id.mold) or new.molds.has(id.mold))
    :discontinue(notice) => belongs_to(books.parts.get(notice.part), id)
    :replace(_) => replacement_share(replacement, id) > 0
    :cap(new) => new.mold == id.mold and new.customer == id.customer
    :payment(new) => new.mold == id.mold and new.customer == id.customer
    :rounding(new) => new.customer == id.customer and books.accounts.has(id)
    :ship(_) | :reject(_) | :scrap(_) => false
  }
}

// Whether any lower rate would fall short, if money is owed and pieces are forecast.
pub spec fn is_spread_evenly(balance: Account, pieces: Int, unit: Unit) -> Bool {
  balance.owed() == 0 or pieces == 0 or balance.needs_its_rate(pieces, unit)
}

// -- Caps and true-ups --

// An account's cap after this event, in sen, given its cap before.
pub spec fn agreed_cap(event: Event, id: AccountId, was: Sen?) -> Sen? {
  if event is :cap(new) and new.mold == id.mold and new.customer == id.customer {
    if new.per_piece is some(most) { Sen(most.units) } else { none }
  } else {
    was
  }
}

// Whether this is a shipment or a forecast of a part that uses the account.
pub spec fn ships_or_forecasts(event: Event, parts: Map<Text, Part>, id: AccountId) -> Bool {
  opaque

  match event {
    :ship(new) => belongs_to(parts.get(new.part), id)
    :forecast(new) => belongs_to(parts.get(new.part), id)
    else => false
  }
}

// -- Whole yen --

// What a customer's surcharges are rounded to after this event, given what they were before.
pub spec fn agreed_unit(event: Event, customer: Text, was: Unit) -> Unit {
  if event is :rounding(new) and new.customer == customer { new.to } else { was }
}

// -- Rejects --

// How many of a shipment's pieces this event rejects.
pub spec fn rejected(event: Event, shipment_id: Text) -> Int {
  if event is :reject(rejection) and rejection.shipment == shipment_id {
    rejection.quantity
  } else {
    0
  }
}

// The surcharge, in sen, that each piece that this event rejects had carried for an account.
pub spec fn rejected_rate(event: Event, books: Ledger, id: AccountId) -> Int {
  if event is :reject(rejection) and books.shipments.get(rejection.shipment) is some(shipment) {
    billed_rate(books.parts, shipment, id)
  } else {
    0
  }
}

// How many refunds for a mold came before the shipment that this event rejects.
pub spec fn refunds_before(event: Event, shipments: Map<Text, Shipment>, mold: Text) -> Size {
  if event is :reject(rejection) and shipments.get(rejection.shipment) is some(shipment) {
    billing_for(shipment.surcharges, mold).refunds_before
  } else {
    0
  }
}

// Whether a new shipment counts every refund on these books as having come before it.
pub spec fn follows_all_refunds(shipment: Shipment, books: Ledger) -> Bool {
  every id: AccountId {
    if belongs_to(books.parts.get(shipment.part), id) {
      billing_for(shipment.surcharges, id.mold).refunds_before
        == books.account(id).refunds_left.size
    }
  }
}

// Whether rejected pieces stay out of a part's forecast, on the books just before the reject.
pub spec fn keeps_rejects_out(books: Ledger, part: Part) -> Bool {
  part.is_active and any mold in part.molds {
    id = AccountId { mold, customer: part.customer }
    forecast_left(books.parts, id) == 0
      and (books.account(id).owed() > 0 or part.good > part.forecast)
  }
}

// -- Replacements --

// Whether the new mold is paid for exactly once, and the maker bears what the old one fell short.
pub spec fn is_paid_by_wear(new: Replacement, cost: Yen, worn: Mold, forecast: Int) -> Bool {
  opaque

  customers_pay = new.customers_pay.values().sum()
  new.maker_pays + customers_pay == cost
    and if worn.pressed >= worn.rated_life {
      new.reason is :full_life and new.maker_pays == 0
    } else if worn.pressed + forecast <= worn.rated_life {
      new.reason is :should_have_lasted and customers_pay == 0
    } else {
      shortfall = worn.rated_life - worn.pressed
      work_left = min(forecast, worn.rated_life)
      new.reason is :early_wear and customers_pay == cost * (work_left - shortfall) / work_left
    }
}

// Whether the customers' part of the cost is at most the part of the forecast that the old mold
// wasn't rated to make.
pub spec fn charges_only_extra_work(
  new: Replacement,
  cost: Yen,
  worn: Mold,
  forecast: Int,
) -> Bool {
  opaque

  extra_work = max(worn.pressed + forecast - worn.rated_life, 0)
  new.customers_pay.values().sum() * forecast <= cost * extra_work
}

// Whether each customer pays by what they still forecast, to within less than a yen. So one who has
// left pays nothing.
pub spec fn is_split_by_forecast(new: Replacement, worn: Mold, parts: Map<Text, Part>) -> Bool {
  opaque

  total = new.customers_pay.values().sum()
  whole = total_forecast(parts, worn)
  (every customer, _ in new.customers_pay { worn.customers.has(customer) })
    and (new.customers_pay.is_empty() or every customer in worn.customers {
      share = new.customers_pay.get(customer) else 0
      pieces = forecast_left(parts, AccountId { mold: worn.id, customer })
      (share - 1) * whole < total * pieces < (share + 1) * whole
    })
}

// What an outcome says that the maker pays toward a new mold.
pub spec fn maker_share(replacement: Replacement?, mold: Text) -> Int {
  if replacement is some(new) and new.mold == mold { new.maker_pays } else { 0 }
}

// -- The statement --

// Whether a statement's line has the account's true totals, status and cap.
pub spec fn describes(line: AccountLine, books: Ledger, id: AccountId, balance: Account) -> Bool {
  (line.mold, line.customer) == (id.mold, id.customer)
    and line.cost == balance.agreed_cost + balance.replacement_costs
    and line.surcharges == earned(books.parts, books.shipments, id) / 100
    and (line.lump_sums, line.refunds) == (balance.lump_sums, balance.refunds)
    and (line.payments, line.true_ups) == (balance.payments, balance.true_ups)
    and line.cost
      == line.surcharges + line.lump_sums + line.payments + line.true_ups - line.refunds + line.owed
    and line.surcharge_each.units == surcharge_of(balance)
    and line.cap?.units == balance.cap
    and (line.status is :recovered) == (line.owed == 0)
    and (line.status is :recovering) == (line.owed > 0 and forecast_left(books.parts, id) > 0)
}

// Whether it expects just the true-up that shipping the forecast at today's surcharge would leave.
pub spec fn foresees_true_up(
  line: AccountLine,
  books: Ledger,
  id: AccountId,
  balance: Account,
) -> Bool {
  if balance.cap is none or not is_in_use(books.parts, id) { return line.expected_true_up == 0 }

  at_end = (balance.accrued + forecast_left(books.parts, id) * surcharge_of(balance)) / 100
  line.expected_true_up == max(line.owed - (at_end - line.surcharges), 0)
}
