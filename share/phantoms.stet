// Moving phantoms, in the form that's known as the ladder.
//
// To n real proposals for a cause we add n + 1 imaginary ones, the same for every cause, and take
// the median. The phantoms are the rungs of a ladder, a nth of the fund apart, and a rung that's
// below zero counts as nothing. With the ladder all the way down every median is zero, and with it
// all the way up they total at least the fund. The awards are the medians at the point in between
// where they total it exactly.
import ./money { Cents }
import ./poll { Division, Poll }

// How high the top rung is, in nths of a cent, which keeps the rungs' spacing exact.
pub type Height = i128

// This is as far as the ladder can rise while its lowest rung still rounds down to zero.
pub fn full_height(poll: Poll) -> Height { i128(poll.fund + 1) * poll.proposals.size - 1 }

// Rung 0 is the lowest. Each is rounded down to a cent.
fn phantom(poll: Poll, height: Height, rung: Int) -> Cents {
  require 0 <= rung <= poll.proposals.size and 0 <= height <= full_height(poll)

  below_top = i128(poll.fund) * (poll.proposals.size - rung)
  Cents(max(height - below_top, 0) / poll.proposals.size)
}

pub fn phantoms(poll: Poll, height: Height) -> List<Cents> {
  List.filled_by(poll.proposals.size + 1, rung => phantom(poll, height, rung))
}

fn median(poll: Poll, height: Height, cause: Size) -> Cents {
  require cause < poll.cause_count

  amounts = poll.proposals.map(proposal => proposal[cause]) + phantoms(poll, height)
  amounts.sorted()[poll.proposals.size]
}

pub fn medians(poll: Poll, height: Height) -> Division {
  List.filled_by(poll.cause_count, cause => median(poll, height, cause))
}

// The lowest height at which the medians reach the fund.
pub fn final_height(poll: Poll) -> Height {
  var too_low: Height = 0, enough = full_height(poll)
  while enough - too_low > 1 {
    height = (too_low + enough) / 2
    if medians(poll, height).sum() < poll.fund { too_low = height } else { enough = height }
  }

  enough
}

// The ladder's last step may lift several medians by a cent each, and so pass the fund.
// So it takes that step for one cause at a time, in their order, until the fund is used up.
pub fn awards(poll: Poll) -> Division {
  height = final_height(poll)
  (lower, upper) = (medians(poll, height - 1), medians(poll, height))
  var awarded = List<Cents>(), left = poll.fund - lower.sum()
  for cause in 0..poll.cause_count {
    award = if left > 0 { upper[cause] } else { lower[cause] }
    left -= award - lower[cause]
    awarded.push(award)
  }

  awarded
}
