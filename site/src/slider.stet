// The arithmetic of a cause's slider, whose position is a percentage of the fund.
import ../../share/money { Cents }
import ../../share/rounding
import ../../share/terms { Terms }

// The slider stops at the cause's limit, and also where the fund runs out, so the last one lands on
// the exact remainder. `available` is what the cause has now, and any of the fund that's left.
pub fn amount_at(allowed: Terms, cause: Size, percent: Int, available: Int) -> Cents {
  wanted = min(part_of_fund(allowed, percent), allowed.limits[cause])
  rounding.round_down(allowed, min(wanted, available))
}

// The slider isn't moved back by rounding, or the arrow keys could never get it past a dollar.
pub fn position(allowed: Terms, cents: Cents, slid_to: Int) -> Int {
  if cents == rounding.round_down(allowed, part_of_fund(allowed, slid_to)) { return slid_to }
  min((cents * 100 + allowed.fund / 2) / allowed.fund, 100)
}

fn part_of_fund(allowed: Terms, percent: Int) -> Cents { allowed.fund * percent / 100 }
