// Awards in whole amounts. A dollar here is one unit of the round's currency.
import decimal
import ./money { Cents }
import ./poll { Division }
import ./terms { Terms }

pub fn has_cents(amount: Cents) -> Bool { amount % 100 != 0 }

// Says why rounding could break these terms, or is none if it can't. No award passes the fund or
// is between nothing and a dollar, so cents don't matter in a limit or a smallest grant out there.
pub fn why_not_whole(terms: Terms, names: [Text]) -> Text? {
  if has_cents(terms.fund) { return "With Whole amounts, the fund can't have cents." }
  if terms.smallest_grant > 100 and has_cents(terms.smallest_grant) {
    return "With Whole amounts, the smallest grant can't have cents."
  }

  cause = try terms.limits.find_where(limit => limit < terms.fund and has_cents(limit))
  "With Whole amounts, the limit for {names[cause]} can't have cents."
}

// Each award is rounded down, and the odd dollars go to the causes that came nearest to them.
pub fn to_dollars(awards: Division) -> Division {
  require 0 < awards.sum() <= 1_000_000_000_00 and awards.sum() % 100 == 0
  claim result.size == awards.size and result.sum() == awards.sum()

  // No award has cents, and none has moved by as much as a dollar.
  claim every cause in 0..result.size {
    result[cause] % 100 == 0 and (result[cause] - awards[cause]).abs() < 100
  }

  weights = awards.map(cents => Int(cents))
  dollars =
    decimal.split_by_weights(weights.sum() / 100, weights) else panic("the fund isn't empty")
  dollars.map(amount => Cents(amount * 100))
}
