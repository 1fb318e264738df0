// Works out unit prices, and which of them a change moves.
part of ledger

fn Ledger.price_changes(self, changed: Part?, steps: Map<AccountId, Step>) -> List<PriceChange> {
  proved require every id: AccountId {
    if belongs_to(changed, id) { @accounts.has(id) }
  }

  claim never panics
  claim if succeeds {
    every change in result {
      is_quoted(@accounts, @parts.get(change.part), change.was)
        and change.was != change.now
        and @part_after(changed, change.part) is some(part)
        and part.is_active
        and change.now.units == @quote_after(steps, part)
    }
  }

  claim if succeeds {
    every part_id: Text {
      @keeps_price(changed, steps, part_id) or any change in result { change.part == part_id }
    }
  }

  var affected = Set<Text>()
  if changed is some(part) { affected.add(part.id) }
  for id, step in steps {
    invariant if changed is some(part) { affected.has(part.id) }
    invariant every part_id in affected { @part_after(changed, part_id) is not none }
    invariant every other: AccountId, part_id: Text {
      _rest.has(other)
        or affected.has(part_id)
        or not is_listed(@users, other, part_id)
        or surcharge_of(@account_after(steps, other)) == surcharge_of(@accounts.get(other))
    }

    if @users.get(id) is some(users) and step.account.surcharge() != @accounts[id].surcharge() {
      affected.add_all(users)
    }
  }

  prove every part_id, part in @parts {
    affected.has(part_id) or @quote_after(steps, part) == quote(@accounts, part)
  } by {
    same_quote(self, steps, @accounts, part)
  }

  var prices = List<PriceChange>()
  for part_id in affected {
    invariant every other: Text {
      _rest.has(other)
        or @keeps_price(changed, steps, other)
        or any change in prices { change.part == other }
    }

    part = if changed is some(new) and new.id == part_id { new } else { @parts[part_id] }
    if not part.is_active { continue }
    was = @unit_price(part_id)
    now = @price_after(part, steps)
    if was != now { prices.push(PriceChange { part: part_id, was, now }) }
  }

  prices
}

// A part's unit price, once `steps` have been stored.
fn Ledger.price_after(self, part: Part, steps: Map<AccountId, Step>) -> Price {
  proved require every id: AccountId {
    if belongs_to(part, id) { @accounts.has(id) }
  }

  claim never panics
  claim succeeds == (@quote_after(steps, part) <= max_sen)
  claim if succeeds { result.units == @quote_after(steps, part) }

  var total = sen(part.base_price.units)
  spec rates = part.molds.keys()
    .map(mold => surcharge_of(@account_after(steps, AccountId { mold, customer: part.customer })))
  prove @quote_after(steps, part) == part.base_price.units + rates.sum()
  for done, id in part.accounts() {
    invariant total == part.base_price.units + rates[..done].sum()

    account = if steps.get(id) is some(step) { step.account } else { @accounts[id] }
    prove account.surcharge() == rates[done]
    prove rates[..=done].sum() <= rates.sum()
    total = sen(total + account.surcharge())
  }

  price(total)
}
