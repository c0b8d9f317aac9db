// Amounts are exact decimals, so no total is ever rounded.
import json { Json }

pub type Money = Decimal(2)

// An amount that someone types in. The limit keeps every sum far from overflowing.
pub type Price = Money where 0 <= it <= 100_000, "Enter an amount from 0 to 100,000."

// The currency sets how amounts are shown, and which sign a pasted price may have. Nothing is ever
// converted. Each of these has a hundred cents.
pub table Currency | code: Str | sign: Char? {
  usd              | "USD"     | '$'
  eur              | "EUR"     | '€'
  gbp              | "GBP"     | '£'
  cad              | "CAD"     | '$'
  aud              | "AUD"     | '$'
  chf              | "CHF"     | none
}

pub Currency is Json
