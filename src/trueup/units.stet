// The numbers that the library counts in. Each has at most 15 digits, which is all that a
// spreadsheet or a JavaScript reader of the results keeps exactly.

pub const sen_per_yen = 100
pub const max_yen = 9_999_999_999_999
pub const max_sen = 999_999_999_999_999
pub const max_quantity = 999_999_999_999_999

// Everything that's billed or refunded is a whole number of yen.
pub type Yen = Int where 0 <= it <= max_yen

// Hundredths of a yen. A surcharge on a cheap part is often less than one yen.
pub type Sen = Int where 0 <= it <= max_sen

// A number of pieces.
pub type Quantity = Int where 0 <= it <= max_quantity

// A total wouldn't fit in its type.
pub data TooLarge {}

pub fn yen(amount: Int) -> Yen { Yen.of(amount) else fail TooLarge {} }

pub fn sen(amount: Int) -> Sen { Sen.of(amount) else fail TooLarge {} }

pub fn quantity(pieces: Int) -> Quantity { Quantity.of(pieces) else fail TooLarge {} }

// How many pieces a mold should make.
pub type RatedLife = Quantity where it >= 1

// Yen and sen, for one piece.
pub type Price = Decimal(2) where 0 <= it <= 9_999_999_999_999.99

pub fn price(amount: Sen) -> Price { Price.units(amount) }

// What a customer's surcharges are rounded to.
pub type Unit = sen | yen

pub fn Unit.round_down(self, amount: Sen) -> Sen {
  if self is :yen { amount - amount % sen_per_yen } else { amount }
}

pub fn Unit.round_up(self, amount: Sen) -> Sen {
  if self is :yen { sen(amount.round_up(sen_per_yen)) } else { amount }
}
