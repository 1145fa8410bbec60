type Little = Int where 1 <= it <= 14
type LittleLimits = List<Little?> where 2 <= it.size <= 4

// Finds out by trying every amount for every cause.
fn can_divide(left: Int, smallest_grant: Int?, limits: [Little?]) -> Bool {
  if limits.is_empty() { return left == 0 }
  for amount in 0..=left {
    is_allowed = amount == 0 or (smallest_grant else 0) <= amount <= (limits[0] else left)
    if is_allowed and can_divide(left - amount, smallest_grant, limits[1..]) { return true }
  }

  false
}

fn in_cents(number: Int) -> Grant { money.Money.units(number) }

test "a round opens just if no limit is too small and some proposal is possible" (
  limits: LittleLimits,
) {
  for fund in 1..=20 {
    for number in 0..=15 {
      smallest_grant = if number > 0 { number } else { none }
      terms = Terms(
        in_cents(fund),
        smallest_grant.map(in_cents),
        limits.map(limit => limit.map(cents => in_cents(cents))),
      )

      expect (terms.why_not_open(["A", "B", "C", "D"]) is none)
        == (limits.all(limit => (limit else number) >= number)
          and can_divide(fund, smallest_grant, limits))
    }
  }
}

test "a blank limit doesn't get in the way of the largest fund and the largest smallest grant" {
  expect Terms(1_000_000_000, 1_000_000_000, [none, none]).why_not_open(["A", "B"]) is none
}
