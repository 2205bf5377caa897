// An amount in the appeal's one currency, to the cent.
pub type Money = Cents where it >= 0

// A sum or a difference of amounts, which may be negative.
pub type Cents = Decimal(2)

pub fn from_cents(cents: Int) -> Money { Cents.units(cents) }
