// The library's entry point: a ledger that takes events in order, and says what to bill for each.
import ./account { Account, Amounts, Demand, Step }
import ./changes { Change }
import ./events { Event, Outcome, Posting, PriceChange, Refusal }
import ./records { AccountId, Mold, Part, Shipment }
import ./units { Price, TooLarge, price, quantity, sen }

pub type Ledger {
  pub readonly molds: Map<Text, Mold> = Map(),
  pub readonly parts: Map<Text, Part> = Map(),
  pub readonly shipments: Map<Text, Shipment> = Map(),
  pub readonly accounts: Map<AccountId, Account> = Map(),
  // The parts that have ever used each account, so that an event needn't search all of them.
  users: Map<AccountId, Set<Text>> = Map(),
}

pub fn Ledger.new() -> Ledger { Ledger {} }

// Records an event, and returns the money and the prices that follow from it.
pub fn Ledger.record(edit self, event: Event) -> Outcome fails Refusal {
  claim if fails { identical(self, old self) }

  // All that can fail comes before the first edit.
  (change, steps, prices) = {
    change = changes.for_event(self, event)
    steps = @settle(change)
    (change, steps, @price_changes(change.part, steps))
  } catch TooLarge(_) {
    fail Refusal.too_large
  }

  @commit(change, steps)
  Outcome { replacement: change.replacement, postings: postings(steps), prices }
}

// What one piece costs if it ships now, or none if there's no such active part.
pub fn Ledger.unit_price(self, part_id: Str) -> Price? {
  part = try @parts.get(part_id)
  if not part.is_active { return none }
  @price_after(part, Map()) catch _ { panic("a price is checked whenever it changes") }
}

// Works out what each account that the change touches will be.
fn Ledger.settle(self, change: Change) -> Map<AccountId, Step> {
  var steps = Map<AccountId, Step>()
  for id, action in change.actions {
    before = @accounts.get(id) else Account.new()
    steps[id] = before.after(action, @demand(id, change.part))
  }

  steps
}

// The demand on an account, once `changed` has been stored.
internal fn Ledger.demand(self, id: AccountId, changed: Part? = none) -> Demand {
  var demand = Demand.not_started
  if @users.get(id) is some(users) {
    demand = :ended
    for part_id in users {
      if changed is some(part) and part.id == part_id { continue }
      demand = with_part(demand, @parts[part_id], id)
    }
  }

  if changed is some(part) { with_part(demand, part, id) } else { demand }
}

fn with_part(demand: Demand, part: Part, id: AccountId) -> Demand {
  if not part.uses_account(id) { return demand }
  :ongoing(quantity(demand.remaining() + part.remaining()))
}

fn Ledger.price_changes(self, changed: Part?, steps: Map<AccountId, Step>) -> List<PriceChange> {
  var affected = Set<Text>()
  if changed is some(part) { affected.add(part.id) }
  for id, step in steps {
    if @users.get(id) is some(users) and step.account.surcharge() != @accounts[id].surcharge() {
      affected.add_all(users)
    }
  }

  var prices = List<PriceChange>()
  for part_id in affected {
    part = if changed is some(new) and new.id == part_id { new } else { @parts[part_id] }
    if not part.is_active { continue }
    was = @unit_price(part_id)
    now = @price_after(part, steps)
    if was != now { prices.push(PriceChange { part: part_id, was, now }) }
  }

  prices
}

// A part's unit price, once `steps` have been stored.
fn Ledger.price_after(self, part: Part, steps: Map<AccountId, Step>) -> Price {
  var total = sen(part.base_price.units)
  for id in part.accounts() {
    account = if steps.get(id) is some(step) { step.account } else { @accounts[id] }
    total = sen(total + account.surcharge())
  }

  price(total)
}

fn Ledger.commit(edit self, change: Change, steps: Map<AccountId, Step>) {
  for id, step in steps { @accounts[id] = step.account }
  for mold in change.molds { @molds[mold.id] = mold }
  if change.shipment is some(shipment) { @shipments[shipment.id] = shipment }
  if change.part is some(part) {
    for id in part.accounts() { @users.get_or_insert(id, Set()).add(part.id) }
    @parts[part.id] = part
  }
}

fn postings(steps: Map<AccountId, Step>) -> List<Posting> {
  steps.filter_map((id, step) => {
    if step.amounts == Amounts {} { return none }
    Posting { mold: id.mold, customer: id.customer, amounts: step.amounts }
  })
}
