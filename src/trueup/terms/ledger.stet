// Terms for the books, and for how they'll stand once a change is stored.
part of ledger

// -- Records --

// An account that hasn't been opened is empty.
internal spec fn Ledger.account(self, id: AccountId) -> Account {
  @accounts.get(id) else Account.new()
}

// An account, once `steps` have been stored.
spec fn Ledger.account_after(self, steps: Map<AccountId, Step>, id: AccountId) -> Account {
  if steps.get(id) is some(step) { step.account } else { @account(id) }
}

internal spec fn Ledger.part_after(self, changed: Part?, part_id: Text) -> Part? {
  if changed is some(new) and new.id == part_id { new } else { @parts.get(part_id) }
}

spec fn is_listed(users: Map<AccountId, Set<Text>>, id: AccountId, part_id: Text) -> Bool {
  users.get(id) is some(parts) and parts.has(part_id)
}

// -- Bills and refunds --

spec fn net_of(steps: Map<AccountId, Step>, id: AccountId) -> Int {
  if steps.get(id) is some(step) { step.amounts.net() } else { 0 }
}

// -- Prices --

// A part's unit price in sen, once `steps` have been stored.
spec fn Ledger.quote_after(self, steps: Map<AccountId, Step>, part: Part) -> Int {
  opaque

  part.base_price.units
    + part.molds.keys()
      .sum(mold => surcharge_of(@account_after(steps, AccountId { mold, customer: part.customer })))
}

// Whether the part will be inactive, or else cost what it does today.
spec fn Ledger.keeps_price(
  self,
  changed: Part?,
  steps: Map<AccountId, Step>,
  part_id: Text,
) -> Bool {
  if @part_after(changed, part_id) is some(now) and now.is_active {
    @parts.get(part_id) is some(was)
      and was.is_active
      and @quote_after(steps, now) == quote(@accounts, was)
  }
}

// A price depends only on the surcharges of the part's own molds.
proof fn same_quote(
  books: Ledger,
  steps: Map<AccountId, Step>,
  accounts: Map<AccountId, Account>,
  part: Part,
) {
  claim if every id: AccountId {
    not belongs_to(part, id)
      or surcharge_of(books.account_after(steps, id)) == surcharge_of(accounts.get(id))
  } {
    books.quote_after(steps, part) == quote(accounts, part)
  }
}

// -- Forecasts --

// What's still forecast from an account's mold, once `changed` has been stored.
spec fn Ledger.forecast_after(self, changed: Part?, id: AccountId) -> Int {
  forecast_left(@parts, id) + forecast_added(@parts, changed, id)
}

// -- Lump sums --

// Whether no active part will use this account, once `changed` has been stored.
spec fn Ledger.is_unused(self, id: AccountId, changed: Part?) -> Bool {
  not (changed is some(new) and new.uses_account(id)) and every part_id, part in @parts {
    (changed is some(new) and new.id == part_id) or not part.uses_account(id)
  }
}
