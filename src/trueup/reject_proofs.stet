// Two proofs that rejected pieces recover nothing. Each compares several calls of `Account.after`,
// so it can't be a claim of that function. They're only here for their claims, and nothing calls
// them.
import ./account { Account, Demand }
import ./units { Quantity, Unit, Yen, quantity }

// Shipping pieces and then rejecting some recovers just what shipping only the good ones would.
pub fn rejects_recover_nothing(
  start: Account,
  good: Quantity,
  rejected: Quantity,
  remaining: Quantity,
  unit: Unit,
) -> Bool {
  proved require start.is_rounded_to(unit)

  claim if succeeds { result }

  only_good = start.after(:ship(good), :ongoing(remaining), unit).account
  shipped = start.after(:ship(quantity(good + rejected)), :ongoing(remaining), unit).account
  inspected = shipped.after(:reject(rejected, start.billing()), :ongoing(remaining), unit).account
  is_as_if_never_shipped(inspected, only_good)
}

// So it does if the cost is revised before the reject comes in.
pub fn late_rejects_recover_nothing(
  start: Account,
  good: Quantity,
  rejected: Quantity,
  cost: Yen,
  remaining: Quantity,
  unit: Unit,
) -> Bool {
  proved require start.is_rounded_to(unit)

  claim if succeeds { result }

  demand = Demand.ongoing(remaining)
  only_good =
    start.after(:ship(good), demand, unit).account.after(:set_cost(cost), demand, unit).account
  shipped = start.after(:ship(quantity(good + rejected)), demand, unit).account
  revised = shipped.after(:set_cost(cost), demand, unit).account
  inspected = revised.after(:reject(rejected, start.billing()), demand, unit).account
  is_as_if_never_shipped(inspected, only_good)
}

// The rejects' surcharge makes a true-up smaller, and is still credited. That leaves the customer
// having paid less until the next true-up.
fn is_as_if_never_shipped(inspected: Account, only_good: Account) -> Bool {
  0 <= only_good.recovered() - inspected.recovered() <= only_good.true_ups - inspected.true_ups
}
