// From the medians to the awards. A cause whose share is too small to use is dropped, and its money
// is passed on to the others, up to their limits.
import ./money { Cents }
import ./poll { Division }
import ./shares { Shares }
import ./terms { Terms }

// The smallest median comes first, and in a tie the cause that's listed last.
fn looking_order(medians: [Cents]) -> List<Size> {
  List
    .filled_by(medians.size, cause => Size(cause))
    .sorted_by(cause => (medians[cause], -Int(cause)))
}

pub fn awards(terms: Terms, medians: Division) -> Division {
  require poll.divides(medians, terms.fund, terms.limits.size)

  var shares = Shares(terms, medians)
  for cause in looking_order(medians) {
    if shares.is_under(cause, terms.smallest_grant) and shares.room_without(cause) >= terms.fund {
      shares.drop(cause)
    }
  }

  shares.to_the_cent()
}
