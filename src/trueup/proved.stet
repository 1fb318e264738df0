// Rules that compare several calls. These functions are only here for their claims.
import ./account { Account }
import ./units { Quantity, quantity }

// Shipping pieces and then rejecting some recovers just what shipping only the good ones would.
pub fn rejects_recover_nothing(
  start: Account,
  good: Quantity,
  rejected: Quantity,
  remaining: Quantity,
) -> Bool {
  claim if succeeds { result }

  only_good = start.after(:ship(good), :ongoing(remaining)).account
  shipped = start.after(:ship(quantity(good + rejected)), :ongoing(remaining)).account
  inspected = shipped.after(:reject(rejected, start.surcharge()), :ongoing(remaining)).account
  inspected.recovered() == only_good.recovered()
}
