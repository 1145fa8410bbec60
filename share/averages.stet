// What plain averaging would have given, for comparison with the awards.
part proofs/averages

import decimal
import ./money { Cents }
import ./poll { Division, Poll, given, sum_by_position }

spec fn total_for(poll: Poll, cause: Int) -> Int {
  poll.proposals.sum(proposal => given(proposal, cause))
}

// Each cause's average is rounded down, and the cents that are left go to those that lost the most.
pub fn averages(poll: Poll) -> Division {
  claim result.size == poll.cause_count and result.sum() == poll.fund

  // Each is less than a cent from the exact average.
  claim every cause in 0..result.size {
    (result[cause] * poll.proposals.size - total_for(poll, cause)).abs() < poll.proposals.size
  }

  totals =
    List.filled_by(poll.cause_count, cause => poll.proposals.sum(proposal => Int(proposal[cause])))
  shares = decimal.split_by_weights(poll.fund, totals) else panic("every proposal gives something")
  proof totals_add_up(poll, totals)
  prove every cause in 0..shares.size {
    (shares[cause] * poll.proposals.size - totals[cause]).abs() < poll.proposals.size
  } by {
    fund_cancels_out(poll.fund, poll.proposals.size, shares[cause], totals[cause])
  }

  shares.map(share => Cents(share))
}
