// Where every account, mold and price stands.
import json { Json }
import ./account { Account, Demand }
import ./ledger { Ledger }
import ./records { AccountId }
import ./terms { describes, foresees_true_up, good_pieces, is_quoted }
import ./units { Price, Quantity, RatedLife, Yen, price, sen_per_yen }

pub data Statement { accounts: List<AccountLine>, molds: List<MoldLine>, parts: List<PartLine> }

pub Statement is Json

// `cost` includes the customer's share of replacements. It equals
// `surcharges + lump_sums + payments + true_ups - refunds + owed`.
pub data AccountLine {
  mold: Text,
  customer: Text,
  status: Status,
  cost: Yen,
  surcharges: Yen,  // on good pieces only
  lump_sums: Yen,
  payments: Yen,
  true_ups: Yen,
  refunds: Yen,
  owed: Yen,
  surcharge_each: Price,
  cap: Price?,
  expected_true_up: Yen,  // if the rest of the forecast ships at today's surcharge
}

pub table Status | label: Str {
  recovering     | "recovering"
  recovered      | "recovered"
  needs_forecast | "needs a forecast"
}

pub data MoldLine { mold: Text, rated_life: RatedLife, pressed: Quantity, maker_paid: Yen }

// A discontinued part has no unit price.
pub data PartLine {
  part: Text,
  customer: Text,
  forecast: Quantity,
  good: Quantity,
  unit_price: Price?,
}

// Lists everything in the order in which it was first recorded.
pub fn of(books: Ledger) -> Statement {
  claim never panics
  claim result.accounts.size == books.accounts.size and result.parts.size == books.parts.size
  claim every at, entry in books.accounts.entry_list() {
    describes(result.accounts[at], books, entry.key, entry.value)
  }

  claim every at, entry in books.accounts.entry_list() {
    foresees_true_up(result.accounts[at], books, entry.key, entry.value)
  }

  claim every at, entry in books.parts.entry_list() {
    line = result.parts[at]
    line.part == entry.key
      and line.good == good_pieces(books.shipments, entry.key)
      and is_quoted(books.accounts, entry.value, line.unit_price)
  }

  Statement {
    accounts: books.accounts.map((id, balance) => account_line(books, id, balance)),
    molds: books.molds.map((id, mold) => MoldLine {
      mold: id,
      rated_life: mold.rated_life,
      pressed: mold.pressed,
      maker_paid: mold.maker_paid,
    }),
    parts: books.parts.map((id, part) => PartLine {
      part: id,
      customer: part.customer,
      forecast: part.forecast,
      good: part.good,
      unit_price: books.unit_price(id),
    }),
  }
}

fn account_line(books: Ledger, id: AccountId, balance: Account) -> AccountLine {
  AccountLine {
    mold: id.mold,
    customer: id.customer,
    status: status(books, id, balance),
    cost: balance.cost(),
    surcharges: balance.accrued / sen_per_yen,
    lump_sums: balance.lump_sums,
    payments: balance.payments,
    true_ups: balance.true_ups,
    refunds: balance.refunds,
    owed: balance.owed(),
    surcharge_each: price(balance.surcharge()),
    cap: balance.cap.map(most => price(most)),
    expected_true_up: expected_true_up(books, id, balance),
  }
}

fn status(books: Ledger, id: AccountId, balance: Account) -> Status {
  if balance.owed() == 0 { return :recovered }

  if demand(books, id).remaining() > 0 { :recovering } else { :needs_forecast }
}

fn expected_true_up(books: Ledger, id: AccountId, balance: Account) -> Yen {
  if balance.cap is none { return 0 }

  if demand(books, id) is :ongoing(pieces) { balance.owed_after(pieces) } else { 0 }
}

fn demand(books: Ledger, id: AccountId) -> Demand {
  books.demand(id) catch _ { panic("a demand is checked whenever it changes") }
}
