// Checks a replacement, and says who pays for it.
part of changes

fn replace_mold(books: Ledger, worn: WornMold) -> Change {
  // These are this event's part of `for_event`'s claims, which are much quicker to prove here.
  claim if is_valid(:replace(worn), books) { succeeds or fails TooLarge } else { fails }
  claim if succeeds {
    every id, _ in result.actions { books.accounts.has(id) }
  }

  claim if succeeds {
    every id: AccountId {
      result.action(id).new_cost() is none
        and result.actions.has(id) == (result.action(id).added_cost() > 0)
        and result.action(id).added_cost() == replacement_share(result.replacement, id)
    }
  }

  claim if succeeds {
    result.replacement is some(new)
      and new.mold == worn.mold
      and books.molds.get(worn.mold) is some(mold)
      and is_paid_by_wear(new, worn.cost, mold, total_forecast(books.parts, mold))
      and charges_only_extra_work(new, worn.cost, mold, total_forecast(books.parts, mold))
      and is_split_by_forecast(new, mold, books.parts)
  }

  event_id = unused_id(books, :replace, worn.id)
  mold = find_mold(books, worn.mold)
  rated_life = worn.rated_life else mold.rated_life
  forecasts = forecasts_from(books, mold)
  check_replacement(mold, worn.cost, rated_life, forecasts.total)

  decision = replacement.decide(worn.cost, mold.rated_life, mold.pressed, forecasts.total)
  customers_pay = split(decision.customers_pay, mold.customers, forecasts.by_customer)
  Change {
    molds: [renewed(mold, rated_life, decision.maker_pays)],
    actions: replacement_actions(mold.id, customers_pay),
    replacement: Replacement {
      mold: mold.id,
      reason: decision.reason,
      maker_pays: decision.maker_pays,
      customers_pay,
    },
    event_id,
  }
}

// What's still forecast from a mold. The list is in the order of the mold's customers.
data Forecasts { by_customer: List<Int>, total: Quantity }

fn forecasts_from(books: Ledger, mold: Mold) -> Forecasts {
  claim if succeeds {
    result.by_customer
      == mold.customers.keys()
        .map(customer => forecast_left(books.parts, AccountId { mold: mold.id, customer }))
  }

  claim if succeeds { result.total == result.by_customer.sum() }
  claim if succeeds { result.total == total_forecast(books.parts, mold) }

  by_customer = mold.accounts().map(id => Int(books.demand(id).remaining()))
  var total: Quantity = 0
  for pieces in by_customer { total = quantity(total + pieces) }
  Forecasts { by_customer, total }
}

// `cost` and `rated_life` are the new mold's.
fn check_replacement(worn: Mold, cost: Yen, rated_life: RatedLife, remaining: Quantity) {
  // Who pays depends on the forecast, and a later one doesn't reopen the decision.
  if remaining == 0 and cost > 0 and worn.pressed > 0 { fail Refusal.no_forecast(worn.id) }

  // A shorter mold would give its full life, and leave the customers to pay for the next.
  work_owed = replacement.work_owed(worn.rated_life, worn.pressed, remaining)
  if rated_life < work_owed { fail Refusal.too_short_lived(worn.id, work_owed) }
}

// Those who will use the new mold pay for it, so a customer who has left pays nothing. Only those
// who pay something are listed.
fn split(amount: Yen, customers: Set<Text>, forecasts: [Int]) -> Map<Text, Yen> {
  proved require forecasts.size == customers.size and forecasts.all(pieces => pieces >= 0)
  proved require amount == 0 or forecasts.sum() > 0

  claim result.values().sum() == amount
  claim every customer, share in result { share > 0 and customers.has(customer) }
  claim if amount > 0 {
    every at, customer in customers.keys() {
      share = result.get(customer) else 0
      (share - 1) * forecasts.sum() < amount * forecasts[at] < (share + 1) * forecasts.sum()
    }
  }

  var payers = Map<Text, Yen>()
  if amount == 0 { return payers }

  shares = decimal.split_by_weights(amount, forecasts)
    else panic("customers only pay if some forecast is left")
  for index, customer in customers {
    invariant payers.values().sum() == shares[..index].sum()
    invariant every at, other in customers.keys() {
      (payers.get(other) else 0) == if at < index { shares[at] } else { 0 }
    }

    invariant every other, share in payers { share > 0 and customers.has(other) }

    if shares[index] > 0 { payers[customer] = shares[index] }
  }

  payers
}

fn replacement_actions(mold: Text, payers: Map<Text, Yen>) -> Map<AccountId, Action> {
  claim every id: AccountId {
    if id.mold == mold and payers.get(id.customer) is some(share) {
      result.get(id) == Action.add_replacement(share)
    } else {
      not result.has(id)
    }
  }

  var actions = Map<AccountId, Action>()
  for customer, share in payers {
    actions[AccountId { mold, customer }] = :add_replacement(share)
  }

  actions
}

fn renewed(worn: Mold, rated_life: RatedLife, maker_pays: Yen) -> Mold {
  Mold { ..worn, rated_life, pressed: 0, maker_paid: yen(worn.maker_paid + maker_pays) }
}
