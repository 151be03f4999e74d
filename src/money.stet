// Amounts of money and counts of shares.
//
// The two limits here keep an amount in millionths, times a count of shares, inside an i128. That's
// what lets the payouts be worked out exactly.

pub const max_dollars = 1_000_000_000_000_000
pub const max_shares = 100_000_000_000_000
pub const micros_per_cent = 10_000
pub const max_cents = max_dollars * 100
pub const max_micros = i128(max_cents) * micros_per_cent

pub type Dollars = Decimal(2)
pub type Money = Dollars where 0 <= it <= max_dollars
pub type Cents = Int where 0 <= it <= max_cents

// Prices of one share are often finer than a cent.
pub type FineDollars = Decimal(6)
pub type Strike = FineDollars where it >= 0

pub type Shares = Int where 0 <= it <= max_shares
pub type SomeShares = Int where 1 <= it <= max_shares

// Millionths of a dollar, which are the unit of a strike.
pub type Micros = i128 where 0 <= it <= max_micros

// The other claims count in units, as the code does. These say what those units are worth.
claim Dollars.units(1) == 0.01 and FineDollars.units(1) == 0.000001
claim FineDollars.units(micros_per_cent) == 0.01

pub fn to_micros(amount: Money) -> Micros { i128(amount.units) * micros_per_cent }
