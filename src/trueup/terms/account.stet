// Terms for one account, and one action on it.
part of account

// -- Cost --

pub spec fn Action.new_cost(self) -> Yen? {
  if self is :set_cost(cost) { cost } else { none }
}

pub spec fn Action.added_cost(self) -> Int {
  if self is :add_replacement(cost) { cost } else { 0 }
}

// -- Bills and refunds --

// What the action adds to the surcharge on good pieces, in sen, if today's rate is `rate`.
pub spec fn Action.accrues(self, rate: Int) -> Int {
  match self {
    :ship(pieces) => pieces * rate
    :reject(pieces, billing) => -(pieces * billing.rate)
    :set_cost(_) | :add_replacement(_) | :set_cap(_) | :pay(_) | :reforecast | :respread => 0
  }
}

pub spec fn Action.payment(self, owed: Int) -> Int {
  if self is :pay(amount) { amount else owed } else { 0 }
}

// Whether each item is the change in the total of its own kind. So no more is kept back from a
// credit than was really refunded.
pub spec fn Amounts.itemizes(self, was: Account, now: Account) -> Bool {
  billed = now.accrued / 100 - was.accrued / 100
  @surcharge == max(billed, 0)
    and @reject_credit == max(-billed, 0)
    and @lump_sum == now.lump_sums - was.lump_sums
    and @payment == now.payments - was.payments
    and @true_up == now.true_ups - was.true_ups
    and @refund - @already_refunded == now.refunds - was.refunds
    and @already_refunded <= min(@reject_credit, was.refunds)
}

// Whether only an excess is refunded, and a credit is paid just once. So all of it is paid but what
// the refunds since its shipment have covered, up to all that the customer has paid. Each new
// refund is listed, and only a credit uses one up.
pub spec fn Amounts.pays_back_fairly(
  self,
  was: Account,
  now: Account,
  refunds_before: Size,
) -> Bool {
  unpaid = max(@reject_credit - total_from(was.refunds_left, refunds_before), 0)
  (@refund == 0 or (now.owed() == 0 and @lump_sum == 0 and @true_up == 0))
    and @reject_credit - @already_refunded == min(unpaid, was.recovered())
    and (@already_refunded > 0
      or now.refunds_left
        == if @refund > 0 { was.refunds_left + [@refund] } else { was.refunds_left })
}

spec fn total_from(refunds: [Yen], first: Size) -> Int {
  claim result >= 0

  refunds[min(first, refunds.size)..].sum()
}

// -- Forecasts --

// Whether this many more pieces at today's surcharge would recover the whole cost.
pub spec fn Account.is_covered_by(self, pieces: Int) -> Bool {
  (@accrued + pieces * @surcharge()) / 100 + @billed_outright() - @refunds >= @cost()
}

// -- Surcharges --

// Whether the action sets the rate afresh.
pub spec fn Action.respreads(self) -> Bool {
  self is :set_cost(_) | :add_replacement(_) | :set_cap(_) | :pay(_) | :reforecast | :respread
}

// Whether this many more pieces would fall short at one unit less.
pub spec fn Account.needs_its_rate(self, pieces: Int, unit: Unit) -> Bool {
  opaque

  lower = @rate - sen_in(unit)
  pieces > 0 and (@accrued + pieces * lower) / 100 + @billed_outright() - @refunds < @cost()
}

// Whether the surcharge is no higher than it was, or than this many more pieces need.
pub spec fn Account.rose_only_as_needed(self, was: Account, pieces: Int, unit: Unit) -> Bool {
  pieces == 0 or @surcharge() <= was.surcharge() or @needs_its_rate(pieces, unit)
}

// Whether the rate is right for an account with no forecast left. A respread or a restart takes the
// higher of the last rate and any rejected pieces', lowers it to what one more piece would have to
// carry, rounds it up and caps it. Nothing else moves it.
pub spec fn Account.follows_last_rate(
  self,
  was: Account,
  is_respread: Bool,
  rejected_rate: Int,
  unit: Unit,
) -> Bool {
  if @owed() > 0 and (is_respread or was.owed() == 0) {
    start = max(was.rate, rejected_rate)
    exact = min(start, (@cost() - @billed_outright() + @refunds) * 100 - @accrued)
    uncapped = if unit is :yen { (exact + 99) / 100 * 100 } else { exact }
    if @cap is some(most) and most < uncapped { @is_at_cap(unit) } else { @rate == uncapped }
  } else {
    @rate == was.rate
  }
}

// Whether one piece carries no more than is owed, if the surcharge has just been set, raised or
// started again.
pub spec fn Account.is_set_within_debt(self, was: Account, is_respread: Bool) -> Bool {
  if is_respread or @surcharge() > was.surcharge() { @surcharge() <= @owed() * 100 }
}

// -- Caps and true-ups --

pub spec fn Action.next_cap(self, was: Sen?) -> Sen? {
  if self is :set_cap(cap) { cap } else { was }
}

// Whether one unit more would pass the cap.
pub spec fn Account.is_at_cap(self, unit: Unit) -> Bool {
  @cap is some(most) and @rate <= most < @rate + sen_in(unit)
}

pub spec fn Action.can_true_up(self) -> Bool { self is :ship(_) | :reforecast }

// -- Whole yen --

// The step between one rate and the next.
pub spec fn sen_in(unit: Unit) -> Int {
  if unit is :yen { 100 } else { 1 }
}

pub spec fn Account.is_rounded_to(self, unit: Unit) -> Bool {
  unit is :sen or @surcharge() % 100 == 0
}

// -- Rejects --

pub spec fn Action.rejected_rate(self) -> Sen {
  if self is :reject(_, billing) { billing.rate } else { 0 }
}

pub spec fn Action.refunds_before(self) -> Size {
  if self is :reject(_, billing) { billing.refunds_before } else { 0 }
}
