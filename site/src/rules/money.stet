// Amounts are exact decimals, so no total is ever rounded.

pub type Money = Decimal(2)

// An amount that someone types in. The limit keeps every sum far from overflowing.
pub type Price = Money where 0 <= it <= 100_000, "Enter an amount from 0 to 100,000."
