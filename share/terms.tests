type Little = Int where 1 <= it <= 14
type LittleLimits = List<Little?> where 2 <= it.size <= 4

// Finds out by trying every amount for every cause.
fn can_divide(left: Int, smallest_grant: Int?, limits: [Little?]) -> Bool {
  if limits.is_empty() { return left == 0 }
  for amount in 0..=left {
    is_allowed = amount == 0 or (smallest_grant else 0) <= amount <= (limits[0] else left)
    if is_allowed and can_divide(left - amount, smallest_grant, limits[1..]) { return true }
  }

  false
}

fn in_cents(number: Int) -> Grant { money.Money.units(number) }

test "a round opens just if no limit is too small and some proposal is possible" (
  limits: LittleLimits,
) {
  for fund in 1..=20 {
    for number in 0..=15 {
      smallest_grant = if number > 0 { number } else { none }
      terms = Terms(
        in_cents(fund),
        smallest_grant.map(in_cents),
        limits.map(limit => limit.map(cents => in_cents(cents))),
      )

      expect (terms.why_not_open(["A", "B", "C", "D"]) is none)
        == (limits.all(limit => (limit else number) >= number)
          and can_divide(fund, smallest_grant, limits))
    }
  }
}

test "a blank limit doesn't get in the way of the largest fund and the largest smallest grant" {
  expect Terms(1_000_000_000, 1_000_000_000, [none, none]).why_not_open(["A", "B"]) is none
}

fn why_not_open_whole(fund: Fund, smallest_grant: Grant?, limit: Grant?) -> Text? {
  Terms(fund, smallest_grant, [none, limit], whole_amounts: true).why_not_open(["A", "B"])
}

test why_not_open_whole {
  1000, none, none    => none
  1001, 200, 400      => none
  1000.50, none, none => "With Whole amounts, the fund can't have cents."
  0.99, none, none    => "With Whole amounts, the fund can't have cents."
  1000, 1.01, none    => "With Whole amounts, the smallest grant can't have cents."
  1000, none, 999.99  => "With Whole amounts, the limit for B can't have cents."

  // No whole award could fall on the wrong side of these.
  1000, 0.99, 1000.01 => none
}
