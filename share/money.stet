// Sums of money. People type them as decimals, and the arithmetic is done in whole cents.
pub type Money = Decimal(2)

pub type Cents = Int where 0 <= it <= 100_000_000_000
pub type Amount = Money where 0 <= it <= 1_000_000_000, "Enter an amount from 0 to a billion."
pub type Fund = Money where 0 < it <= 1_000_000_000, "Enter an amount from 0.01 to a billion."

// A cause's limit or a round's smallest grant, which have the same range as a fund.
pub type Grant = Fund

// Each of these has a hundred cents to the unit.
pub table Currency | code: Str | label: Str {
  usd              | "USD"     | "US dollars"
  eur              | "EUR"     | "Euros"
  gbp              | "GBP"     | "Pounds sterling"
  cad              | "CAD"     | "Canadian dollars"
  aud              | "AUD"     | "Australian dollars"
  nzd              | "NZD"     | "New Zealand dollars"
  chf              | "CHF"     | "Swiss francs"
}
