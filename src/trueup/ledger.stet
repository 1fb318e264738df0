// The library's entry point: a ledger that takes events in order, and says what to bill for each.
import ./account { Account, Amounts, Demand, Step, sen_in }
import ./changes { Change }
import ./events { Event, Outcome, Posting, PriceChange, Refusal }
import ./records { AccountId, EventId, Mold, Part, Shipment }
import ./terms {
  agreed_cap, agreed_payment, agreed_share, agreed_unit, amounts_for, belongs_to, billed_rate,
  charges_only_extra_work, design, earned, earned_goes_by_customer, event_id_of,
  follows_all_refunds, forecast_added, forecast_left, good_pieces, has_share, is_in_use,
  is_on_course, is_paid_by_wear, is_quoted, is_split_by_forecast, is_spread_evenly, is_valid,
  maker_share, next_design, posted, quote, refunds_before, rejected, rejected_rate,
  replacement_share, respreads, ships_or_forecasts, surcharge_of, times_posted, total_forecast,
  wanted, was_billed, wear_follows,
}
import ./units { Price, TooLarge, Unit, max_quantity, max_sen, price, quantity, sen }

part ledger/settling, ledger/pricing, ledger/storing, terms/ledger

pub type Ledger {
  pub readonly molds: Map<Text, Mold> = Map(),
  pub readonly parts: Map<Text, Part> = Map(),
  pub readonly shipments: Map<Text, Shipment> = Map(),
  pub readonly accounts: Map<AccountId, Account> = Map(),
  pub readonly event_ids: Set<EventId> = Set(),
  // What each customer's last `rounding` record chose.
  roundings: Map<Text, Unit> = Map(),
  // The parts that have ever used each account, so that an event needn't search all of them.
  users: Map<AccountId, Set<Text>> = Map(),
}
  // A part is stored under its id, and `users` misses none and makes none up.
  claim every part_id, part in @parts { part.id == part_id }
  claim every part_id, part in @parts {
    every id: AccountId {
      if belongs_to(part, id) { is_listed(@users, id, part_id) }
    }
  }
  claim every id: AccountId, part_id: Text {
    if is_listed(@users, id, part_id) { @parts.has(part_id) }
  }
  // A shipment is stored under its id, and is of a known part.
  claim every id, shipment in @shipments { shipment.id == id and @parts.has(shipment.part) }
  // A part's count of good pieces is that of its shipments.
  claim every part_id: Text {
    (@parts.get(part_id)?.good else 0) == good_pieces(@shipments, part_id)
  }
  // A mold is stored under its id, and lists the customers who have an account for it.
  claim every id, mold in @molds { mold.id == id }
  claim every id: AccountId {
    @accounts.has(id) == has_share(@molds.get(id.mold), id.customer)
  }
  // Only a customer with an account uses a mold, or is billed for it.
  claim every id, _ in @users { @accounts.has(id) }
  claim every _, shipment in @shipments {
    every id: AccountId {
      if was_billed(@parts, shipment, id) { @accounts.has(id) }
    }
  }
  // An account's surcharges are those of its good pieces alone, at the rates that they were billed.
  claim every id: AccountId { @account(id).accrued == earned(@parts, @shipments, id) }
  // Nothing is owed on a mold that a customer has stopped using.
  claim every id, _ in @users { is_in_use(@parts, id) or @account(id).owed() == 0 }
  // If any forecast is left, shipping it at today's surcharge recovers the cost, unless that's all
  // that the cap allows.
  claim every id: AccountId {
    is_on_course(@account(id), forecast_left(@parts, id), @unit(id.customer))
  }
  // While a customer is quoted in whole yen, each mold adds a whole number of yen to their prices.
  claim every id: AccountId { @account(id).is_rounded_to(@unit(id.customer)) }
  // Every total forecast and unit price can be worked out without overflow.
  claim every id: AccountId { forecast_left(@parts, id) <= max_quantity }
  claim every _, part in @parts { not part.is_active or quote(@accounts, part) <= max_sen }

pub fn Ledger.new() -> Ledger {
  claim every customer: Text { result.unit(customer) is :sen }

  Ledger {}
}

// Records an event, and returns the money and the prices that follow from it.
pub fn Ledger.record(edit self, event: Event) -> Outcome fails Refusal {
  // -- Refusals --

  claim never panics
  claim if fails { identical(self, old self) }

  // A valid event can only be refused for its size, and an invalid one is never accepted.
  claim if is_valid(event, old self) { succeeds or fails :too_large } else { fails }

  // A shipment's id is accepted once, and is never forgotten.
  claim if event is :ship(new) {
    if (old @shipments).has(new.id) { fails } else { fails or @shipments.has(new.id) }
  }

  claim every id, _ in old @shipments { @shipments.has(id) }

  // So is the id of a reject, a scrap, a replacement or a payment. Only a record that's accepted
  // uses one up.
  claim if event_id_of(event) is some(given) and (old @event_ids).has(given) {
    fails Refusal.duplicate(given.kind, given.id)
  }

  claim every id: EventId {
    @event_ids.has(id) == ((old @event_ids).has(id) or (succeeds and event_id_of(event) == id))
  }

  // -- Records --

  // Each part is as the events have described it, and each mold is worn by just what it has
  // pressed.
  claim if succeeds {
    every id: Text {
      identical(design(@parts.get(id)), next_design(old self, event, id))
    }
  }

  claim if succeeds {
    every id, mold in @molds { wear_follows((old @molds).get(id), mold, event, old @parts) }
  }

  // Molds and shares come only from the events that name them, and are never lost.
  claim if succeeds {
    every id: Text {
      @molds.has(id) == ((old @molds).has(id) or (event is :mold(new) and new.id == id))
    }
  }

  claim if succeeds {
    every id: AccountId {
      @accounts.has(id) == ((old @accounts).has(id) or agreed_share(event, id) is not none)
    }
  }

  // A shipment carries today's surcharge for each of its part's molds, and for no other account.
  claim if succeeds and event is :ship(new) {
    @shipments.get(new.id) is some(now)
      and now.part == new.part
      and now.good == new.quantity
      and follows_all_refunds(now, old self)
      and every id: AccountId {
        billed_rate(@parts, now, id)
          == if belongs_to((old @parts).get(new.part), id) {
            surcharge_of((old @accounts).get(id))
          } else {
            0
          }
      }
  }

  // It keeps those rates for good, and only a reject of its own changes how many pieces count.
  claim if succeeds {
    every shipment_id, was in old @shipments {
      @shipments.get(shipment_id) is some(now)
        and now.part == was.part
        and now.surcharges == was.surcharges
        and now.good == was.good - rejected(event, shipment_id)
        and every id: AccountId {
          billed_rate(@parts, now, id) == billed_rate(old @parts, was, id)
        }
    }
  }

  claim every id, _ in @shipments {
    (old @shipments).has(id) or (event is :ship(new) and new.id == id)
  }

  // -- Cost --

  // An account's cost is the share that was last agreed, plus its shares of replacements.
  claim if succeeds {
    every id: AccountId {
      @account(id).agreed_cost == (agreed_share(event, id) else (old self).account(id).agreed_cost)
    }
  }

  claim if succeeds {
    every id: AccountId {
      @account(id).replacement_costs
        == (old self).account(id).replacement_costs + replacement_share(result.replacement, id)
    }
  }

  // -- Bills and refunds --

  // Each account moves by exactly what the outcome says to bill or pay back.
  claim if succeeds {
    every id: AccountId {
      @account(id).recovered() == (old self).account(id).recovered() + posted(result.postings, id)
    }
  }

  // So does each of its totals, so that a lump sum can't pass for a surcharge.
  claim if succeeds {
    every id: AccountId {
      amounts_for(result.postings, id).itemizes((old self).account(id), @account(id))
    }
  }

  // No account is posted twice, even if its items cancel out.
  claim if succeeds {
    every id: AccountId { times_posted(result.postings, id) <= 1 }
  }

  // Only an excess is refunded, and a credit is paid unless a refund since its shipment covers it.
  claim if succeeds {
    every id: AccountId {
      amounts_for(result.postings, id).pays_back_fairly(
        (old self).account(id),
        @account(id),
        refunds_before(event, old @shipments, id.mold),
      )
    }
  }

  // A payment is billed whole, and to its own account alone.
  claim if succeeds {
    every id: AccountId {
      amounts_for(result.postings, id).payment
        == agreed_payment(event, id, (old self).account(id).owed())
    }
  }

  // -- Prices --

  // The outcome announces every change in an active part's price, and nothing else.
  claim if succeeds {
    every change in result.prices {
      is_quoted(old @accounts, (old @parts).get(change.part), change.was)
        and is_quoted(@accounts, @parts.get(change.part), change.now)
        and change.was != change.now
    }
  }

  claim if succeeds {
    every part_id, now in @parts {
      if now.is_active and every change in result.prices { change.part != part_id } {
        (old @parts).get(part_id) is some(was)
          and was.is_active
          and quote(old @accounts, was) == quote(@accounts, now)
      }
    }
  }

  // -- Forecasts --

  // Nothing is left owed when a shipment ends a mold's forecast.
  claim every id: AccountId {
    if event is :ship(_) and forecast_left(old @parts, id) > 0 and forecast_left(@parts, id) == 0 {
      @account(id).owed() == 0
    }
  }

  // -- Surcharges --

  // A shipment leaves the rates, and a new rate is the lowest that recovers the cost over the
  // forecast. With none left, it's the higher of the last rate and any rejected pieces', or what
  // one piece needs if that's less. Both are in the customer's unit, and a cap can lower either.
  claim if succeeds {
    every id: AccountId {
      if forecast_left(@parts, id) > 0 {
        @account(id).rate == (old self).account(id).rate
          or (event is not :ship(_)
            and @account(id).needs_its_rate(forecast_left(@parts, id), @unit(id.customer)))
      } else {
        @account(id).follows_last_rate(
          (old self).account(id),
          respreads(event, result.replacement, old self, id),
          rejected_rate(event, old self, id),
          @unit(id.customer),
        )
      }
    }
  }

  // While any forecast is left, no event raises the surcharge in a price by more than is needed.
  // That includes one that had stopped.
  claim every id: AccountId {
    @account(id)
      .rose_only_as_needed((old self).account(id), forecast_left(@parts, id), @unit(id.customer))
  }

  // A respread spreads what's owed evenly. Nothing else lowers a running surcharge.
  claim if succeeds {
    every id: AccountId {
      if respreads(event, result.replacement, old self, id) {
        is_spread_evenly(@account(id), forecast_left(@parts, id), @unit(id.customer))
      } else {
        @account(id).rate >= (old self).account(id).surcharge()
      }
    }
  }

  // Whatever the forecast, a surcharge is never set or started at more for a piece than is owed.
  claim if succeeds {
    every id: AccountId {
      @account(id).is_set_within_debt(
        (old self).account(id),
        respreads(event, result.replacement, old self, id),
      )
    }
  }

  // -- Caps and true-ups --

  // An account's cap is the one that was last agreed, and its mold never adds more to a price.
  claim if succeeds {
    every id: AccountId {
      @account(id).cap == agreed_cap(event, id, (old self).account(id).cap)
    }
  }

  claim every id: AccountId {
    if @account(id).cap is some(most) { surcharge_of(@accounts.get(id)) <= most }
  }

  // A shipment or a forecast settles each of its part's capped accounts that has no forecast left.
  // There's no other true-up.
  claim if succeeds {
    every id: AccountId {
      if @account(id).cap is not none
          and ships_or_forecasts(event, old @parts, id)
          and forecast_left(@parts, id) == 0 {
        @account(id).owed() == 0
      } else {
        amounts_for(result.postings, id).true_up == 0
      }
    }
  }

  // -- Whole yen --

  // A customer's rounding is the one that they last chose.
  claim if succeeds {
    every customer: Text {
      @unit(customer) == agreed_unit(event, customer, (old self).unit(customer))
    }
  }

  // Choosing one moves no money, and nor does agreeing or lifting a cap.
  claim if succeeds and event is :cap(_) | :rounding(_) {
    every id: AccountId { amounts_for(result.postings, id) == Amounts {} }
  }

  // -- Lump sums --

  // No lump sum is charged for a mold that one of that customer's active parts uses.
  claim if succeeds {
    every posting in result.postings {
      posting.amounts.lump_sum == 0 or every _, part in @parts {
        not (part.is_active and part.customer == posting.customer and part.molds.has(posting.mold))
      }
    }
  }

  // Nor is one charged for a mold that they've never used.
  claim if succeeds {
    every id: AccountId {
      amounts_for(result.postings, id).lump_sum == 0 or (old @users).has(id)
    }
  }

  // Nothing is left owed when a mold's last part is dropped.
  claim every id: AccountId {
    if is_in_use(old @parts, id) and not is_in_use(@parts, id) { @account(id).owed() == 0 }
  }

  // `users` has just the accounts that have ever been in use, so a cost or a reject that comes
  // after the last part is settled too.
  claim every id: AccountId {
    @users.has(id) == ((old @users).has(id) or is_in_use(@parts, id))
  }

  // -- Rejects --

  // A reject comes off the molds that its shipment was billed for, at the rates that it carried.
  claim if succeeds and event is :reject(rejection) {
    (old @shipments).get(rejection.shipment) is some(shipment) and every id: AccountId {
      @account(id).accrued
        == (old self).account(id).accrued
          - rejection.quantity * billed_rate(old @parts, shipment, id)
    }
  }

  // Bad pieces never bring the customer a bill, even for a mold that they've stopped using.
  claim if succeeds and event is :reject(_) {
    every posting in result.postings { posting.amounts.net() <= 0 }
  }

  // If no forecast was left for a mold, they never take its surcharge above both its last rate and
  // what they carried, apart from rounding to whole yen.
  claim if succeeds and event is :reject(_) {
    every id: AccountId {
      if forecast_left(old @parts, id) == 0 {
        @account(id).surcharge()
          < max((old self).account(id).rate, rejected_rate(event, old self, id))
            + sen_in(@unit(id.customer))
      }
    }
  }

  // If they reopen a mold with no forecast left, shipping as many again pays it off, unless the cap
  // prevents that.
  claim if succeeds and event is :reject(rejection) {
    every id: AccountId {
      if (old self).account(id).owed() == 0 and forecast_left(@parts, id) == 0 {
        is_on_course(@account(id), rejection.quantity, @unit(id.customer))
      }
    }
  }

  // Scrap moves no money.
  claim if succeeds and event is :scrap(_) { result.postings.is_empty() }

  // -- Replacements --

  // A replacement is paid for by the wear and the forecasts on the books.
  claim if succeeds { (result.replacement is not none) == (event is :replace(_)) }
  claim if succeeds and event is :replace(worn) {
    result.replacement is some(new)
      and new.mold == worn.mold
      and (old @molds).get(worn.mold) is some(mold)
      and is_paid_by_wear(new, worn.cost, mold, total_forecast(old @parts, mold))
      and charges_only_extra_work(new, worn.cost, mold, total_forecast(old @parts, mold))
      and is_split_by_forecast(new, mold, old @parts)
  }

  // Nobody pays for replacing a mold that has pressed pieces until some forecast needs it.
  claim if succeeds
      and result.replacement is some(new)
      and (old @molds).get(new.mold) is some(worn) {
    if new.maker_pays + new.customers_pay.values().sum() > 0 and worn.pressed > 0 {
      total_forecast(old @parts, worn) > 0
    }
  }

  // The new mold is rated for all of the forecast that the old one was still rated to make.
  claim if succeeds and event is :replace(worn) and (old @molds).get(worn.mold) is some(was) {
    @molds.get(worn.mold) is some(now)
      and now.rated_life - now.pressed
        >= min(was.rated_life - was.pressed, total_forecast(old @parts, was))
  }

  // A mold adds up what the maker has paid toward its replacements.
  claim if succeeds {
    every id, mold in @molds {
      mold.maker_paid
        == ((old @molds).get(id)?.maker_paid else 0) + maker_share(result.replacement, id)
    }
  }

  // All that can fail comes before the first edit.
  (change, steps, prices) = {
    change = changes.for_event(self, event)
    prove every id: AccountId { @account(id).accrued + change.earns(self, id) >= 0 }
    steps = @settle(change)
    (change, steps, @price_changes(change.part, steps))
  } catch TooLarge(_) {
    fail Refusal.too_large
  }

  prove if event is :reject(_) {
    every id: AccountId {
      if @is_unused(id, change.part) { not is_in_use(@parts, id) }
    }
  }

  prove if event is :reject(_) {
    every _, step in steps { step.amounts.net() <= 0 }
  }

  // The change gives a shipment's rates in the account's words, and the claim in a price's.
  prove every id: AccountId { @account(id).surcharge() == surcharge_of(@accounts.get(id)) }

  @commit(change, steps)

  // No part has changed its customer, so a shipment's rates are still for the same accounts.
  prove every part_id, was in old @parts { @parts.get(part_id)?.customer == was.customer }
  prove if change.shipment is some(shipment) {
    every id: AccountId {
      billed_rate(@parts, shipment, id) == billed_rate(old @parts, shipment, id)
    }
  }

  prove every id, step in steps {
    step.amounts.lump_sum == 0 or every _, part in @parts { not part.uses_account(id) }
  }

  Outcome { replacement: change.replacement, postings: postings(steps), prices }
}

// What one piece costs if it ships now, or none if there's no such active part.
pub fn Ledger.unit_price(self, part_id: Str) -> Price? {
  claim never panics
  claim is_quoted(@accounts, @parts.get(part_id), result)

  part = try @parts.get(part_id)
  if not part.is_active { return none }
  proof same_quote(self, Map(), @accounts, part)
  @price_after(part, Map()) catch _ { panic("a price is checked whenever it changes") }
}

fn Ledger.unit(self, customer: Str) -> Unit { @roundings.get(customer) else :sen }
