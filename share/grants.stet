// From the medians to the awards. A cause whose share is too small to use is dropped, and its money
// is passed on to the others, up to their limits.
part proofs/grants

import ./money { Cents }
import ./phantoms
import ./poll { Division, Poll, given, sum_by_position }
import ./shares { Rate, Shares, all_gain, room_in, room_of }
import ./terms { Terms }

// The smallest median comes first, and in a tie the cause that's listed last.
fn looking_order(medians: [Cents]) -> List<Size> {
  claim every cause in result { cause < medians.size }
  claim every cause in 0..medians.size { result.has(cause) }

  causes = List.filled_by(medians.size, cause => Size(cause))
  causes.sorted_by(cause => (medians[cause], -Int(cause)))
}

fn should_drop(shares: Shares, cause: Size) -> Bool {
  shares.is_under(cause, shares.terms.smallest_grant)
    and shares.room() - shares.terms.limits[cause] >= shares.terms.fund
}

pub fn awards(terms: Terms, medians: Division) -> Division {
  require poll.divides(medians, terms.fund, terms.limits.size)
  require terms.is_within_limits(medians)

  // The awards total the fund, and none is above its limit.
  claim result.size == medians.size and result.sum() == terms.fund
  claim every cause in 0..result.size { result[cause] <= terms.limits[cause] }

  // None is too small to use, unless the other funded causes couldn't take the whole fund.
  claim every cause in 0..result.size {
    if 0 < result[cause] < terms.smallest_grant {
      room_of(terms, result) - terms.limits[cause] < terms.fund
    }
  }

  // A median of nothing gets nothing. No other cause loses a cent of its median, unless that was
  // under the smallest grant and it's dropped.
  claim every cause in 0..result.size {
    if result[cause] == 0 {
      medians[cause] < terms.smallest_grant
    } else {
      0 < medians[cause] <= result[cause]
    }
  }

  // When nothing is dropped, the awards are the medians.
  claim if every cause in 0..result.size { result[cause] > 0 or medians[cause] == 0 } {
    result == medians
  }

  // The funded causes get one and the same multiple of their medians, up to their limits.
  claim any rate: Rate {
    every cause in 0..result.size {
      result[cause] == 0 or rate.is_share(medians[cause], terms.limits[cause], result[cause])
    }
  }

  var shares = Shares(terms, medians)
  proof medians_fit(terms, medians)
  order = looking_order(medians)
  for at, cause in order {
    invariant is_under_way(shares, terms, medians)
    invariant every earlier in order[..at] { stays(shares, earlier) }

    if should_drop(shares, cause) {
      spec before = shares
      shares.drop(cause)
      proof drop_keeps_the_rest(before, shares, terms, medians, cause)
    }
  }

  awarded = shares.to_the_cent()
  proof rounding_keeps_promises(shares, terms, medians, awarded)
  prove every cause in 0..awarded.size {
    awarded[cause] == 0
      or shares.rate().is_share(medians[cause], terms.limits[cause], awarded[cause])
  }

  awarded
}

// The ladder's promises about whole rounds still hold of the awards.
pub proof fn promises_reach_the_awards(counted: Poll, terms: Terms) {
  require terms.fund == counted.fund and terms.limits.size == counted.cause_count
  require every proposal in counted.proposals {
    every cause in 0..proposal.size {
      proposal[cause] == 0 or terms.smallest_grant <= proposal[cause] <= terms.limits[cause]
    }
  }

  // `awards` accepts the medians.
  claim if phantoms.final_medians(counted) returns medians {
    poll.divides(medians, terms.fund, terms.limits.size) and terms.is_within_limits(medians)
  }

  // A cause that everyone gave nothing gets nothing.
  claim if awards(terms, phantoms.final_medians(counted)) returns awarded {
    every cause in 0..awarded.size {
      awarded[cause] == 0 or any proposal in counted.proposals { proposal[cause] > 0 }
    }
  }

  // A division that everyone submits is the result.
  claim if awards(terms, phantoms.final_medians(counted)) returns awarded
      and every proposal in counted.proposals { proposal == counted.proposals[0] } {
    awarded == counted.proposals[0]
  }
}
