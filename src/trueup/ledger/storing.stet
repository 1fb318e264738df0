// Stores a change once all of it has been worked out. Nothing here can fail.
part of ledger

fn Ledger.commit(edit self, change: Change, steps: Map<AccountId, Step>) {
  proved require change.touches_its_molds(@parts)
  proved require change.keeps_customers(@parts)
  proved require every id: AccountId {
    @account_after(steps, id).accrued == @account(id).accrued + change.earns(self, id)
  }

  proved require every part_id: Text {
    if @part_after(change.part, part_id) is some(part) and part.is_active {
      @quote_after(steps, part) <= max_sen
    }
  }

  proved require change.counts_good_pieces(self)
  proved require change.keeps_shares(self)
  proved require every id: AccountId { steps.has(id) == change.actions.has(id) }
  proved require every id, _ in @users {
    not @is_unused(id, change.part) or @account_after(steps, id).owed() == 0
  }

  proved require every id: AccountId {
    @forecast_after(change.part, id) <= max_quantity
      and is_on_course(
        @account_after(steps, id),
        @forecast_after(change.part, id),
        @unit_after(change, id.customer),
      )
  }

  proved require every id: AccountId {
    @account_after(steps, id).is_rounded_to(@unit_after(change, id.customer))
  }

  claim every id: AccountId { @account(id) == (old self).account_after(steps, id) }
  claim every id: AccountId {
    forecast_left(@parts, id) == (old self).forecast_after(change.part, id)
  }

  claim every id: AccountId {
    is_in_use(@parts, id) != (old self).is_unused(id, change.part)
  }

  claim every id: AccountId {
    @users.has(id) == ((old @users).has(id) or is_in_use(@parts, id))
  }

  claim every part_id: Text {
    identical(@parts.get(part_id), (old self).part_after(change.part, part_id))
  }

  claim every id: Text {
    @shipments.get(id)
      == if change.shipment is some(new) and new.id == id { new } else { (old @shipments).get(id) }
  }

  claim every id: AccountId {
    @accounts.has(id) == ((old @accounts).has(id) or steps.has(id))
  }

  claim every id: EventId {
    @event_ids.has(id) == ((old @event_ids).has(id) or change.event_id == id)
  }

  claim every customer: Text { @unit(customer) == (old self).unit_after(change, customer) }
  claim every id: Text { identical(@molds.get(id), change.mold(old @molds, id)) }
  claim every part: Part {
    quote(@accounts, part) == (old self).quote_after(steps, part)
  }

  store_accounts(edit @accounts, steps)
  prove every part: Part {
    quote(@accounts, part) == (old self).quote_after(steps, part)
  } by {
    same_quote(old self, steps, @accounts, part)
  }

  store_molds(edit @molds, change.molds)
  if change.event_id is some(id) { @event_ids.add(id) }
  if change.rounding is some(new) { @roundings[new.customer] = new.to }
  if change.shipment is some(shipment) { @shipments[shipment.id] = shipment }
  prove every id: AccountId {
    earned(@parts, @shipments, id)
      == earned(@parts, old @shipments, id) + change.earns(old self, id)
  }

  if change.part is some(part) {
    add_user(edit @users, part)
    @parts[part.id] = part
    prove every id: AccountId {
      earned(old @parts, @shipments, id) == earned(@parts, @shipments, id)
    } by {
      earned_goes_by_customer(old @parts, @parts, @shipments, id)
    }
  }
}

fn store_accounts(edit accounts: Map<AccountId, Account>, steps: Map<AccountId, Step>) {
  claim every id: AccountId {
    accounts.get(id) == (steps.get(id)?.account else (old accounts).get(id))
  }

  for id, step in steps { accounts[id] = step.account }
}

fn store_molds(edit molds: Map<Text, Mold>, changed: [Mold]) {
  claim every id: Text {
    identical(molds.get(id), changed.last_where(mold => mold.id == id) else (old molds).get(id))
  }

  for mold in changed { molds[mold.id] = mold }
}

fn add_user(edit users: Map<AccountId, Set<Text>>, part: Part) {
  claim every id: AccountId {
    users.has(id) == ((old users).has(id) or belongs_to(part, id))
  }

  claim every id: AccountId, other: Text {
    is_listed(users, id, other)
      == (is_listed(old users, id, other) or (other == part.id and belongs_to(part, id)))
  }

  for mold in part.molds {
    invariant every id: AccountId {
      users.has(id) == ((old users).has(id) or (belongs_to(part, id) and not _rest.has(id.mold)))
    }

    invariant every id: AccountId, other: Text {
      is_listed(users, id, other)
        == (is_listed(old users, id, other)
          or (other == part.id and belongs_to(part, id) and not _rest.has(id.mold)))
    }

    users.get_or_insert(AccountId { mold, customer: part.customer }, Set()).add(part.id)
  }
}
