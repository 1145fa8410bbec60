// What plain averaging would have given, for comparison with the awards.
import decimal
import ./money { Cents }
import ./poll { Division, Poll }

// Each cause's average is rounded down, and the cents that are left go to those that lost the most.
pub fn averages(poll: Poll) -> Division {
  claim result.size == poll.cause_count and result.sum() == poll.fund

  totals =
    List.filled_by(poll.cause_count, cause => poll.proposals.sum(proposal => Int(proposal[cause])))
  shares = decimal.split_by_weights(poll.fund, totals) else panic("every proposal gives something")
  shares.map(share => Cents(share))
}
