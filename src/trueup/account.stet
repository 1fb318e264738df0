// What one customer owes for one mold. All the money moves here.
import ./units { Quantity, Sen, TooLarge, Yen, sen, sen_per_yen, yen }

// What the customer still wants from the mold.
pub type Demand =
  | not_started        // None of their parts has used it yet.
  | ongoing(Quantity)  // Their active parts use it, and this many more pieces are forecast.
  | ended              // Their parts used it, and no active one does now.

pub type Action = ship(Quantity) | set_cost(Yen) | respread

// The money that one action moves.
pub data Amounts {
  surcharge: Yen = 0,  // billed with a shipment
  lump_sum: Yen = 0,   // billed because no active part is left to carry a surcharge
  refund: Yen = 0,     // collected beyond the cost, and paid back
}

// What the customer pays in all, which is negative if they get money back.
pub fn Amounts.net(self) -> Int { @surcharge + @lump_sum - @refund }

pub type Account {
  pub readonly agreed_cost: Yen = 0,
  // The exact surcharge on all good pieces. Its whole yen have been billed, and the fraction waits
  // for the next shipment, so that many small shipments cost the same as one large one.
  pub readonly accrued: Sen = 0,
  pub readonly lump_sums: Yen = 0,
  pub readonly refunds: Yen = 0,
  // The surcharge for each piece, while anything is owed.
  pub readonly rate: Sen = 0,
}
  // The maker never keeps more than the cost, or pays back more than it got.
  claim 0 <= @accrued / 100 + @lump_sums - @refunds <= @agreed_cost

pub fn Account.cost(self) -> Int { @agreed_cost }

// All that the customer has been billed, less all that they got back.
pub fn Account.recovered(self) -> Int { @accrued / sen_per_yen + @lump_sums - @refunds }

pub fn Account.owed(self) -> Int { @cost() - @recovered() }

// What this mold adds to the price of each piece that ships now.
pub fn Account.surcharge(self) -> Sen {
  claim if @recovered() >= @cost() { result == 0 }

  if @owed() > 0 { @rate } else { 0 }
}

// An account after an action, and the money that moved.
pub data Step { account: Account, amounts: Amounts }

// Takes an action, and then settles the account. `demand` is as it stands after the action.
pub fn Account.after(self, action: Action, demand: Demand) -> Step fails TooLarge {
  // The books move by exactly what's billed and paid back.
  claim if succeeds {
    result.account.recovered() == @recovered() + result.amounts.net()
  }

  // Nothing is surcharged once the cost is recovered, and only an excess is refunded.
  claim if succeeds and @owed() == 0 { result.amounts.surcharge == 0 }
  claim if succeeds and result.amounts.refund > 0 {
    result.account.owed() == 0 and result.amounts.lump_sum == 0
  }

  // A lump sum is charged only when demand has ended, and then it leaves nothing owed.
  claim if succeeds and demand is not :ended { result.amounts.lump_sum == 0 }
  claim if succeeds and demand is :ended { result.account.owed() == 0 }

  var agreed_cost = @agreed_cost, accrued = @accrued
  match action {
    :ship(pieces) => accrued = sen(accrued + surcharge_on(pieces, @surcharge()))
    :set_cost(cost) => agreed_cost = cost
    :respread => {}
  }

  surcharge = accrued / sen_per_yen - @accrued / sen_per_yen
  owed = agreed_cost - (@recovered() + surcharge)
  refund = max(-owed, 0)
  lump_sum = if demand is :ended { max(owed, 0) } else { 0 }

  // With no forecast left to spread over, the last rate stays for any further orders.
  var rate = @rate
  if owed > 0 and demand is :ongoing(remaining) and remaining > 0 and action is not :ship(_) {
    rate = spread(owed * sen_per_yen - accrued % sen_per_yen, remaining)
  }

  Step {
    account: Account {
      agreed_cost,
      accrued,
      lump_sums: yen(@lump_sums + lump_sum),
      refunds: yen(@refunds + refund),
      rate,
    },
    amounts: Amounts { surcharge, lump_sum, refund },
  }
}

fn surcharge_on(pieces: Quantity, rate: Sen) -> Sen {
  sen(pieces.checked_mul(rate) else fail TooLarge {})
}

// The lowest rate at which these pieces recover all that's owed.
fn spread(owed: Sen, pieces: Quantity) -> Sen {
  require pieces > 0

  claim (result - 1) * pieces < owed <= result * pieces

  owed.ceil_div(pieces)
}
