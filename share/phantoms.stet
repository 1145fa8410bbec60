// Moving phantoms, in the form that's known as the ladder.
//
// To n real proposals for a cause we add n + 1 imaginary ones, the same for every cause, and take
// the median. The phantoms are the rungs of a ladder, a nth of the fund apart, and a rung that's
// below zero counts as nothing. With the ladder all the way down every median is zero, and with it
// all the way up they total at least the fund. The final medians are those at the point in between
// where they total it exactly.
part proofs/phantoms

import ./money { Cents }
import ./poll { Division, Poll, given, sum_by_position }

// How high the top rung is, in nths of a cent, which keeps the rungs' spacing exact.
pub type Height = i128

// This is as far as the ladder can rise while its lowest rung still rounds down to zero.
pub fn full_height(poll: Poll) -> Height { i128(poll.fund + 1) * poll.proposals.size - 1 }

// ## What the method means
// Only claims use these.

spec fn rungs(poll: Poll) -> List<Int> { range_list(0, poll.proposals.size + 1) }

spec fn rung_amount(poll: Poll, height: Int, rung: Int) -> Int {
  max(height - poll.fund * (poll.proposals.size - rung), 0) / poll.proposals.size
}

// Of the 2n + 1 proposals and phantoms, at most n are below this amount, and at most n above.
spec fn is_median(poll: Poll, height: Int, cause: Int, amount: Int) -> Bool {
  below = poll.proposals.count(proposal => given(proposal, cause) < amount)
    + rungs(poll).count(rung => rung_amount(poll, height, rung) < amount)
  above = poll.proposals.count(proposal => given(proposal, cause) > amount)
    + rungs(poll).count(rung => rung_amount(poll, height, rung) > amount)
  below <= poll.proposals.size and above <= poll.proposals.size
}

spec fn are_medians(poll: Poll, height: Int, amounts: [Cents]) -> Bool {
  amounts.size == poll.cause_count
    and every cause in 0..amounts.size { is_median(poll, height, cause, amounts[cause]) }
}

// ## Working it out

// Rung 0 is the lowest. Each is rounded down to a cent.
fn phantom(poll: Poll, height: Height, rung: Int) -> Cents {
  require 0 <= rung <= poll.proposals.size and 0 <= height <= full_height(poll)
  claim result == rung_amount(poll, height, rung)

  below_top = i128(poll.fund) * (poll.proposals.size - rung)
  Cents(max(height - below_top, 0) / poll.proposals.size)
}

pub fn phantoms(poll: Poll, height: Height) -> List<Cents> {
  require 0 <= height <= full_height(poll)
  claim result.size == poll.proposals.size + 1
  claim every rung in 0..result.size { result[rung] == rung_amount(poll, height, rung) }

  List.filled_by(poll.proposals.size + 1, rung => phantom(poll, height, rung))
}

fn median(poll: Poll, height: Height, cause: Size) -> Cents {
  require cause < poll.cause_count and 0 <= height <= full_height(poll)
  claim is_median(poll, height, cause, result)

  (real, imaginary) = (poll.proposals.map(proposal => proposal[cause]), phantoms(poll, height))
  middle = middle_of(real + imaginary[..])
  prove imaginary.count(it => it < middle)
    == rungs(poll).count(rung => rung_amount(poll, height, rung) < middle)
  prove imaginary.count(it => it > middle)
    == rungs(poll).count(rung => rung_amount(poll, height, rung) > middle)
  middle
}

fn middle_of(amounts: [Cents]) -> Cents {
  require amounts.size % 2 == 1
  claim amounts.count(amount => amount < result) <= amounts.size / 2
  claim amounts.count(amount => amount > result) <= amounts.size / 2

  sorted = amounts.sorted()
  proof middle_splits(sorted, amounts.size / 2)
  sorted[amounts.size / 2]
}

pub fn medians(poll: Poll, height: Height) -> Division {
  require 0 <= height <= full_height(poll)
  claim are_medians(poll, height, result)

  List.filled_by(poll.cause_count, cause => median(poll, height, cause))
}

// The step of the ladder in which the medians reach the fund, with those before it and after it.
pub data LastStep { height: Height, lower: Division, upper: Division }

pub fn last_step(poll: Poll) -> LastStep {
  claim 0 < result.height <= full_height(poll)
  claim are_medians(poll, result.height - 1, result.lower) and result.lower.sum() < poll.fund
  claim are_medians(poll, result.height, result.upper) and result.upper.sum() >= poll.fund

  var low: Height = 0, high = full_height(poll)
  var lower = medians(poll, low), upper = medians(poll, high)
  prove every cause in 0..lower.size { lower[cause] == 0 } by {
    median_starts_at_zero(poll, cause, lower[cause])
  }

  proof top_reaches_fund(poll, upper)

  while high - low > 1 {
    invariant 0 <= low < high <= full_height(poll)
    invariant are_medians(poll, low, lower) and lower.sum() < poll.fund
    invariant are_medians(poll, high, upper) and upper.sum() >= poll.fund

    height = (low + high) / 2
    found = medians(poll, height)
    if found.sum() < poll.fund {
      (low, lower) = (height, found)
    } else {
      (high, upper) = (height, found)
    }
  }

  LastStep { height: high, lower, upper }
}

// The last step may lift several medians by a cent each, and so pass the fund. So it's taken for
// one cause at a time, in their order, until the fund is used up.
fn take_part_of_step(lower: [Cents], upper: [Cents], fund: Cents) -> Division {
  proved require lower.size == upper.size and lower.sum() <= fund <= upper.sum()
  proved require every cause in 0..lower.size { 0 <= upper[cause] - lower[cause] <= 1 }
  claim result.size == lower.size and result.sum() == fund
  claim every cause in 0..result.size {
    result[cause] == lower[cause]
      or every earlier in 0..=cause { result[earlier] == upper[earlier] }
  }

  var awarded = List<Cents>(), left = fund - lower.sum()
  for cause in 0..lower.size {
    invariant awarded.size == cause and awarded.sum() + lower[cause..].sum() + left == fund
    invariant left == 0 or 0 < left <= upper[cause..].sum() - lower[cause..].sum()
    invariant left == 0 or every i in 0..cause { awarded[i] == upper[i] }
    invariant every i in 0..cause {
      awarded[i] == lower[i] or every earlier in 0..=i { awarded[earlier] == upper[earlier] }
    }

    award = if left > 0 { upper[cause] } else { lower[cause] }
    left -= award - lower[cause]
    awarded.push(award)
  }

  awarded
}

pub fn final_medians(poll: Poll) -> Division {
  // The medians total the fund, to the cent.
  claim result.size == poll.cause_count and result.sum() == poll.fund

  // Each is its cause's median, just before or just after one and the same step of the ladder. A
  // cause only gets that step's cent if all that are listed before it have taken the step too.
  claim any height: Height {
    0 < height <= full_height(poll) and every cause in 0..result.size {
      is_median(poll, height - 1, cause, result[cause])
        or every earlier in 0..=cause { is_median(poll, height, earlier, result[earlier]) }
    }
  }

  // No cause gets more than somebody proposed, so one that everyone gave nothing gets nothing.
  claim every cause in 0..result.size {
    any proposal in poll.proposals { result[cause] <= proposal[cause] }
  }

  // If everyone submits the same division, that is the result.
  claim if every proposal in poll.proposals { proposal == poll.proposals[0] } {
    result == poll.proposals[0]
  }

  LastStep { height, lower, upper } = last_step(poll)
  prove every cause in 0..lower.size { 0 <= upper[cause] - lower[cause] <= 1 } by {
    median_rises_slowly(poll, height, cause, lower[cause], upper[cause])
  }

  awarded = take_part_of_step(lower, upper, poll.fund)
  prove every cause in 0..awarded.size {
    any proposal in poll.proposals { awarded[cause] <= proposal[cause] }
  } by {
    median_was_proposed(poll, height, cause, upper[cause])
  }

  proof agreement_is_kept(poll, awarded)
  awarded
}
