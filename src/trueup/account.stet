// What one customer owes for one mold. All the money moves here.
import ./units { Quantity, Sen, TooLarge, Unit, Yen, max_yen, sen, sen_per_yen, yen }

part terms/account

// What the customer still wants from the mold.
pub type Demand =
  | not_started        // None of their parts has used it yet.
  | ongoing(Quantity)  // Their active parts use it, and this many more pieces are forecast.
  | no_longer_used     // Their parts used it, and no active one does now.

pub fn Demand.remaining(self) -> Quantity {
  if self is :ongoing(pieces) { pieces } else { 0 }
}

// What it takes to undo a shipment: the surcharge on each piece, and how many refunds the account
// had had before it.
pub data Billing { rate: Sen = 0, refunds_before: Size = 0 }

// What an event does to one account. Each action but `ship` and `reject` also respreads it, which
// is to set its rate afresh from what's owed and the forecast.
pub type Action =
  | ship(Quantity)
  | reject(Quantity, Billing)
  | set_cost(Yen)
  | add_replacement(Yen)
  | set_cap(Sen?)
  | pay(Yen?)   // With no amount, it's all that's owed.
  | reforecast  // This can bring a true-up.
  | respread    // This does nothing more.

// The money that one action moves.
pub data Amounts {
  surcharge: Yen = 0,         // billed with a shipment
  lump_sum: Yen = 0,          // billed because no active part is left to carry a surcharge
  payment: Yen = 0,           // billed by agreement, outside any price
  true_up: Yen = 0,           // billed because the forecast ran out under a cap
  refund: Yen = 0,            // collected beyond the cost, and paid back
  reject_credit: Yen = 0,     // the surcharge on rejected pieces, paid back
  already_refunded: Yen = 0,  // the part of that credit that an earlier refund has covered
}

// What the customer pays in all, which is negative if they get money back.
pub fn Amounts.net(self) -> Int {
  @surcharge + @lump_sum + @payment + @true_up - @refund - (@reject_credit - @already_refunded)
}

pub type Account {
  pub readonly agreed_cost: Yen = 0,
  pub readonly replacement_costs: Yen = 0,
  // The exact surcharge on all good pieces. Its whole yen have been billed, and the fraction waits
  // for the next shipment, so that many small shipments cost the same as one large one.
  pub readonly accrued: Sen = 0,
  pub readonly lump_sums: Yen = 0,
  pub readonly payments: Yen = 0,
  pub readonly true_ups: Yen = 0,
  pub readonly refunds: Yen = 0,
  // Each refund in turn, less the credits for rejects that have been set against it.
  pub readonly refunds_left: List<Yen> = [],
  // The surcharge for each piece, while anything is owed.
  pub readonly rate: Sen = 0,
  // The most that the surcharge may be, if that's been agreed.
  pub readonly cap: Sen? = none,
}
  // The maker never keeps more than the cost, or pays back more than it got.
  claim 0
    <= @accrued / 100 + @lump_sums + @payments + @true_ups - @refunds
    <= @agreed_cost + @replacement_costs
    <= max_yen
  claim @refunds == @refunds_left.sum()
  // While anything is owed, no piece carries more than the cap.
  claim if @cap is some(most) and @rate > most {
    @accrued / 100 + @lump_sums + @payments + @true_ups - @refunds
      == @agreed_cost + @replacement_costs
  }

pub fn Account.new() -> Account { Account {} }

pub fn Account.cost(self) -> Int { @agreed_cost + @replacement_costs }

// All that the customer has been billed apart from surcharges.
fn Account.billed_outright(self) -> Int { @lump_sums + @payments + @true_ups }

// All that the customer has been billed, less all that they got back.
pub fn Account.recovered(self) -> Int { @accrued / sen_per_yen + @billed_outright() - @refunds }

pub fn Account.owed(self) -> Int { @cost() - @recovered() }

// What this mold adds to the price of each piece that ships now.
pub fn Account.surcharge(self) -> Sen {
  claim if @recovered() >= @cost() { result == 0 } else { result == @rate }

  if @owed() > 0 { @rate } else { 0 }
}

// How a shipment would be billed now.
pub fn Account.billing(self) -> Billing {
  Billing { rate: @surcharge(), refunds_before: @refunds_left.size }
}

// What would still be owed after this many more pieces at today's surcharge.
pub fn Account.owed_after(self, pieces: Quantity) -> Yen {
  claim result == max(@owed() - ((@accrued + pieces * @surcharge()) / 100 - @accrued / 100), 0)

  // A reject can put many pieces back into the forecast, without lowering a high rate.
  to_bill = (i128(pieces) * @surcharge() + @accrued % sen_per_yen) / sen_per_yen
  Yen(max(@owed() - to_bill, 0))
}

// An account after an action, and the money that moved.
pub data Step { account: Account, amounts: Amounts }

// Takes an action, and then settles the account. `demand` and `unit` are as they stand after it.
pub fn Account.after(self, action: Action, demand: Demand, unit: Unit) -> Step fails TooLarge {
  proved require if action is :reject(pieces, billing) { pieces * billing.rate <= @accrued }
  proved require action.respreads() or @is_rounded_to(unit)

  // -- Refusals --

  claim never panics

  // -- Cost --

  // Only a new share or a replacement changes the cost.
  claim if succeeds {
    result.account.agreed_cost == (action.new_cost() else @agreed_cost)
      and result.account.replacement_costs == @replacement_costs + action.added_cost()
  }

  // -- Bills and refunds --

  // The books move by exactly what's billed and paid back.
  claim if succeeds {
    result.account.recovered() == @recovered() + result.amounts.net()
  }

  claim if succeeds { result.amounts.itemizes(self, result.account) }
  claim if succeeds {
    result.account.accrued == @accrued + action.accrues(@surcharge())
  }

  // Nothing is surcharged once the cost is recovered, and only an excess is refunded.
  claim if succeeds and @owed() == 0 { result.amounts.surcharge == 0 }
  claim if succeeds {
    result.amounts.pays_back_fairly(self, result.account, action.refunds_before())
  }

  // A payment is billed whole.
  claim if succeeds { result.amounts.payment == action.payment(@owed()) }

  // -- Forecasts --

  // The forecast recovers the cost, if the cap allows. A shipment leaves the rate, and keeps that
  // so.
  claim if succeeds and action is not :ship(_) and demand is :ongoing(remaining) and remaining > 0 {
    result.account.is_covered_by(remaining) or result.account.is_at_cap(unit)
  }

  claim if succeeds and action is :ship(pieces) {
    result.account.rate == @rate and every later: Quantity {
      if @is_covered_by(pieces + later) { result.account.is_covered_by(later) }
    }
  }

  // So a shipment of at least the forecast leaves nothing owed.
  claim if succeeds and action is :ship(pieces) {
    every fewer in 0..=pieces {
      if @is_covered_by(fewer) { result.account.owed() == 0 }
    }
  }

  // -- Surcharges --

  // A new rate is no higher than it has to be.
  claim if succeeds {
    if demand.remaining() > 0 {
      result.account.rate == @rate or result.account.needs_its_rate(demand.remaining(), unit)
    } else {
      result.account.follows_last_rate(self, action.respreads(), action.rejected_rate(), unit)
    }
  }

  claim if succeeds {
    result.account.rose_only_as_needed(self, demand.remaining(), unit)
  }

  // A respread spreads what's owed evenly. Nothing else lowers a running surcharge.
  claim if succeeds
      and action.respreads()
      and result.account.owed() > 0
      and demand.remaining() > 0 {
    result.account.needs_its_rate(demand.remaining(), unit)
  }

  claim if succeeds and not action.respreads() { result.account.rate >= @surcharge() }

  // A surcharge is never set or started at more for a piece than is owed.
  claim if succeeds { result.account.is_set_within_debt(self, action.respreads()) }

  // -- Caps and true-ups --

  // The cap is the one that was last agreed.
  claim if succeeds { result.account.cap == action.next_cap(@cap) }

  // A true-up is charged only when a capped forecast runs out, and leaves nothing owed.
  claim if succeeds {
    if @cap is not none and action.can_true_up() and demand is :ongoing(0) {
      result.account.owed() == 0
    } else {
      result.amounts.true_up == 0
    }
  }

  // -- Whole yen --

  claim if succeeds { result.account.is_rounded_to(unit) }

  // -- Lump sums --

  // A lump sum is charged only for a mold that's no longer used, and then it leaves nothing owed.
  claim if succeeds and demand is not :no_longer_used { result.amounts.lump_sum == 0 }
  claim if succeeds and demand is :no_longer_used { result.account.owed() == 0 }

  // -- Rejects --

  // A reject takes its pieces' surcharge off the books, and bills nothing that wasn't owed before.
  claim if succeeds and action is :reject(pieces, billing) {
    result.account.accrued == @accrued - pieces * billing.rate
      and result.amounts.net() <= if demand is :no_longer_used { @owed() } else { 0 }
  }

  // With no forecast, or with just a paid-off mold's rejects to make again, the surcharge passes
  // neither the last rate nor theirs.
  claim if succeeds and action is :reject(pieces, billing) {
    if demand.remaining() == 0 or (demand.remaining() == pieces and @owed() == 0) {
      result.account.surcharge() < max(@rate, billing.rate) + sen_in(unit)
    }
  }

  // With no forecast, as many pieces again pay off a mold that they reopen, if the cap allows.
  claim if succeeds and action is :reject(pieces, _) and demand.remaining() == 0 and @owed() == 0 {
    result.account.is_covered_by(pieces) or result.account.is_at_cap(unit)
  }

  applied = @apply(action)
  billed = applied.accrued / sen_per_yen - @accrued / sen_per_yen
  reject_credit = max(-billed, 0)

  var refunds_left = copy @refunds_left
  already_refunded = @set_against_refunds(edit refunds_left, action, reject_credit)

  paid = @recovered() + billed + applied.payment + already_refunded
  settled = settle(applied.cost() - paid, action, demand, applied.cap)
  if settled.refund > 0 { refunds_left.push(settled.refund) }

  // The fraction of a yen that's waiting to be billed counts as paid.
  owed_sen = max(settled.owed * sen_per_yen - applied.accrued % sen_per_yen, 0)
  rate = @next_rate(action, owed_sen, demand.remaining(), applied.cap, unit)

  Step {
    account: Account {
      agreed_cost: applied.agreed_cost,
      replacement_costs: applied.replacement_costs,
      accrued: applied.accrued,
      lump_sums: yen(@lump_sums + settled.lump_sum),
      payments: yen(@payments + applied.payment),
      true_ups: yen(@true_ups + settled.true_up),
      refunds: yen(@refunds - already_refunded + settled.refund),
      refunds_left,
      rate,
      cap: applied.cap,
    },
    amounts: Amounts {
      surcharge: max(billed, 0),
      lump_sum: settled.lump_sum,
      payment: applied.payment,
      true_up: settled.true_up,
      refund: settled.refund,
      reject_credit,
      already_refunded,
    },
  }
}

// All that an action sets by itself, before the account is settled.
data Applied { agreed_cost: Yen, replacement_costs: Yen, accrued: Sen, cap: Sen?, payment: Yen = 0 }

fn Applied.cost(self) -> Yen { yen(@agreed_cost + @replacement_costs) }

fn Account.apply(self, action: Action) -> Applied {
  var applied = Applied {
    agreed_cost: @agreed_cost,
    replacement_costs: @replacement_costs,
    accrued: @accrued,
    cap: @cap,
  }

  match action {
    :ship(pieces) => applied.accrued = sen(@accrued + surcharge_on(pieces, @surcharge()))
    :reject(pieces, billing) => {
      applied.accrued = Sen.of(@accrued - surcharge_on(pieces, billing.rate))
        else panic("only pieces that were shipped are rejected")
    }
    :set_cost(cost) => applied.agreed_cost = cost
    :add_replacement(cost) => applied.replacement_costs = yen(@replacement_costs + cost)
    :set_cap(agreed) => applied.cap = agreed
    :pay(amount) => applied.payment = amount else @owed()
    :reforecast | :respread => {}
  }

  applied
}

// Takes a reject's credit out of the refunds that have already paid it, and returns how much.
fn Account.set_against_refunds(self, edit refunds: List<Yen>, action: Action, credit: Yen) -> Int {
  :reject(_, billing) = action else return 0

  // Had the rejects never shipped, each refund since would have been that much smaller.
  since_shipment = set_off(edit refunds, billing.refunds_before, credit)

  // Fractions carry over, so a credit can include a yen that was billed and refunded earlier.
  overdrawn = max(credit - since_shipment - @recovered(), 0)
  since_shipment + set_off(edit refunds, 0, overdrawn)
}

// What becomes of a balance. All of it goes to just one of these.
data Settlement { refund: Int = 0, lump_sum: Int = 0, true_up: Int = 0, owed: Int = 0 }

// `balance` is the cost less all that's been paid, in yen.
fn settle(balance: Int, action: Action, demand: Demand, cap: Sen?) -> Settlement {
  if balance < 0 { return Settlement { refund: -balance } }
  if demand is :no_longer_used { return Settlement { lump_sum: balance } }
  if brings_true_up(action, demand, cap) { return Settlement { true_up: balance } }
  Settlement { owed: balance }
}

// A reject or a dropped part can leave no forecast too, but the balance then waits.
fn brings_true_up(action: Action, demand: Demand, cap: Sen?) -> Bool {
  cap is not none and action is :ship(_) | :reforecast and demand is :ongoing(0)
}

// The whole rule for the rate after an action, which leaves `owed` to be recovered from `remaining`
// pieces. `self` is the account before the action, so `@rate` is the last rate.
fn Account.next_rate(
  self,
  action: Action,
  owed: Sen,
  remaining: Quantity,
  cap: Sen?,
  unit: Unit,
) -> Sen {
  // A mold that's paid off keeps its last rate, in case it's reopened.
  if owed == 0 { return @rate }

  // With no forecast left, further orders carry the last rate, or less if one piece needs less.
  // That rate may be only a sen, so a reject that reopens the mold starts from its own if higher.
  needed = if remaining > 0 {
    spread(owed, remaining)
  } else if action is :reject(_, billing) and @owed() == 0 {
    min(max(@rate, billing.rate), owed)
  } else {
    min(@rate, owed)
  }

  // Prices should hold still in everyday trade, so only a respread lowers a running surcharge.
  rounded = unit.round_up(needed)
  uncapped = match action {
    :ship(_) => @surcharge()
    :reject(_, _) => max(@surcharge(), rounded)
    :set_cost(_) | :add_replacement(_) | :set_cap(_) | :pay(_) | :reforecast | :respread => rounded
  }

  // Rounding up mustn't pass the cap, so a customer in whole yen stops at the yen below it.
  if cap is some(most) { min(uncapped, unit.round_down(most)) } else { uncapped }
}

// Takes as much of a credit as it can out of the refunds from `first` on, and returns how much. The
// oldest go first, since a later shipment's rejects can't use those.
fn set_off(edit refunds: List<Yen>, first: Size, credit: Yen) -> Yen {
  claim result == min(credit, total_from(old refunds, first))
  claim refunds.sum() == (old refunds).sum() - result
  claim if result == 0 { refunds == old refunds }

  var left = credit
  for at in min(first, refunds.size)..refunds.size {
    taken = min(left, refunds[at])
    refunds[at] -= taken
    left -= taken
  }

  credit - left
}

fn surcharge_on(pieces: Quantity, rate: Sen) -> Sen {
  sen(pieces.checked_mul(rate) else fail TooLarge {})
}

// The lowest rate at which these pieces recover all that's owed.
fn spread(owed: Sen, pieces: Quantity) -> Sen {
  require pieces > 0

  claim (result - 1) * pieces < owed <= result * pieces

  owed.ceil_div(pieces)
}
