// Rounding to dollars, for terms that have whole amounts. terms.stet says what those allow.
import decimal
import ./grants
import ./money { Cents }
import ./phantoms
import ./poll { Division, Poll }
import ./shares { room_of }
import ./terms { Terms }

// Each award is rounded down, and the odd dollars go to the causes that came nearest to them.
pub fn to_dollars(awards: Division) -> Division {
  require 0 < awards.sum() <= 1_000_000_000_00 and awards.sum() % 100 == 0
  claim result.size == awards.size and result.sum() == awards.sum()

  // No award has cents, and none has moved by as much as a dollar.
  claim every cause in 0..result.size {
    result[cause] % 100 == 0 and (result[cause] - awards[cause]).abs() < 100
  }

  weights = awards.map(cents => Int(cents))
  dollars =
    decimal.split_by_weights(weights.sum() / 100, weights) else panic("the fund isn't empty")
  dollars.map(amount => Cents(amount * 100))
}

// These two make what a form has worked out fit to propose. Without whole amounts, it already is.
pub fn round_division(terms: Terms, exact: Division) -> Division {
  if terms.whole_amounts { to_dollars(exact) } else { exact }
}

pub fn round_down(terms: Terms, cents: Cents) -> Cents {
  if terms.whole_amounts { cents - cents % 100 } else { cents }
}

// A division that everyone submits is the result, so that alone keeps its cents. Only proposals
// that an earlier release took can have any.
pub fn whole_awards(counted: Poll, terms: Terms, awards: Division) -> Division {
  require terms.can_round() and poll.divides(awards, terms.fund, terms.limits.size)
  require terms.fund > 0 and terms.is_within_limits(awards)

  spec is_unanimous = every proposal in counted.proposals { proposal == awards }
  claim if is_unanimous {
    result == awards
  } else {
    every award in result { award % 100 == 0 }
  }

  claim result.size == awards.size and result.sum() == terms.fund
  claim every cause in 0..result.size { (result[cause] - awards[cause]).abs() < 100 }

  // Rounding takes no award past its limit or under the smallest grant, and funds no new cause.
  claim every cause in 0..result.size {
    result[cause] <= terms.limits[cause]
      and (awards[cause] > 0 or result[cause] == 0)
      and if 0 < result[cause] < terms.smallest_grant { awards[cause] < terms.smallest_grant }
  }

  // So the funded causes can take no more between them than they could before.
  claim room_of(terms, result) <= room_of(terms, awards)

  if counted.proposals.all(proposal => proposal == awards) { awards } else { to_dollars(awards) }
}

// What members were promised of the awards still holds once they're rounded.
pub proof fn promises_survive_rounding(counted: Poll, terms: Terms) {
  require terms.fund == counted.fund and terms.limits.size == counted.cause_count
  require terms.can_round()
  require every proposal in counted.proposals {
    every cause in 0..proposal.size {
      proposal[cause] == 0 or terms.smallest_grant <= proposal[cause] <= terms.limits[cause]
    }
  }

  claim if whole_awards(
    counted,
    terms,
    grants.awards(terms, phantoms.final_medians(counted)),
  ) returns rounded {
    // None is too small to use, unless the other funded causes couldn't take the whole fund.
    are_usable = every cause in 0..rounded.size {
      if 0 < rounded[cause] < terms.smallest_grant {
        room_of(terms, rounded) - terms.limits[cause] < terms.fund
      }
    }

    // A cause that everyone gave nothing gets nothing.
    are_backed = every cause in 0..rounded.size {
      rounded[cause] == 0 or any proposal in counted.proposals { proposal[cause] > 0 }
    }

    // A division that everyone submits is the result, and no other result has cents.
    is_unanimous = every proposal in counted.proposals { proposal == counted.proposals[0] }
    are_whole = every award in rounded { award % 100 == 0 }
    are_usable
      and are_backed
      and if is_unanimous { rounded == counted.proposals[0] } else { are_whole }
  }

  grants.promises_reach_the_awards(counted, terms)
}
