// Why the ladder always finds medians that total the fund.
part of phantoms

// ## Counting

proof fn middle_splits(sorted: [Cents], middle: Int) {
  require middle >= 0 and sorted.size == 2 * middle + 1
  require every i in 0..sorted.size {
    every j in i..sorted.size { sorted[i] <= sorted[j] }
  }

  claim sorted.count(amount => amount < sorted[middle]) <= middle
  claim sorted.count(amount => amount > sorted[middle]) <= middle

  count_join(sorted[..middle], sorted[middle..], amount => amount < sorted[middle])
  count_range(sorted[middle..], amount => amount < sorted[middle])
  count_join(sorted[..middle + 1], sorted[middle + 1..], amount => amount > sorted[middle])
  count_range(sorted[..middle + 1], amount => amount > sorted[middle])
}

// ## One cause

// The lowest rung is zero, so the phantoms alone can't lift a median above every proposal.
proof fn median_was_proposed(poll: Poll, height: Int, cause: Int, amount: Int) {
  require 0 <= cause < poll.cause_count and height < (poll.fund + 1) * poll.proposals.size
  require is_median(poll, height, cause, amount)
  claim any proposal in poll.proposals { amount <= proposal[cause] }

  prove rung_amount(poll, height, 0) == 0
  prove poll.proposals[0][cause] >= 0
  prove rungs(poll)[0] == 0

  count_range(rungs(poll), rung => rung_amount(poll, height, rung) < amount)
}

proof fn median_starts_at_zero(poll: Poll, cause: Int, amount: Int) {
  require 0 <= cause < poll.cause_count and is_median(poll, 0, cause, amount)
  claim amount <= 0

  prove every rung in rungs(poll) { rung_amount(poll, 0, rung) == 0 }
}

proof fn rung_rises_slowly(poll: Poll, height: Int, rung: Int) {
  claim 0 <= rung_amount(poll, height, rung) - rung_amount(poll, height - 1, rung) <= 1
}

proof fn median_rises_slowly(poll: Poll, height: Int, cause: Int, lower: Int, upper: Int) {
  require 0 <= cause < poll.cause_count
  require is_median(poll, height - 1, cause, lower) and is_median(poll, height, cause, upper)
  claim lower <= upper <= lower + 1

  prove every rung in rungs(poll) {
    0 <= rung_amount(poll, height, rung) - rung_amount(poll, height - 1, rung) <= 1
  } by {
    rung_rises_slowly(poll, height, rung)
  }

  prove lower <= upper by {
    counts_cover(poll.proposals, it => given(it, cause) < lower, it => given(it, cause) > upper)
    counts_cover(
      rungs(poll),
      rung => rung_amount(poll, height - 1, rung) < lower,
      rung => rung_amount(poll, height, rung) > upper,
    )
  }

  prove upper <= lower + 1 by {
    counts_cover(poll.proposals, it => given(it, cause) > lower, it => given(it, cause) < upper)
    counts_cover(
      rungs(poll),
      rung => rung_amount(poll, height - 1, rung) > lower,
      rung => rung_amount(poll, height, rung) < upper,
    )
  }
}

proof fn counts_cover<T: Exact>(items: [T], f: fn(T) -> Bool, g: fn(T) -> Bool) {
  claim if every item in items { f(item) or g(item) } {
    items.count(f) + items.count(g) >= items.size
  }
}

// ## The top of the ladder

// How many members proposed more than this for the cause.
spec fn wanting_more(poll: Poll, cause: Int, amount: Int) -> Int {
  poll.proposals.count(proposal => given(proposal, cause) > amount)
}

// At the top, a cause has a nth of the fund for each member who wants it to have more.
proof fn top_median_covers(poll: Poll, cause: Int, amount: Int) {
  require 0 <= cause < poll.cause_count and is_median(poll, full_height(poll), cause, amount)
  claim poll.fund * wanting_more(poll, cause, amount) <= poll.proposals.size * amount

  (n, top, wanting) = (poll.proposals.size, full_height(poll), wanting_more(poll, cause, amount))
  if poll.fund * wanting > n * amount {
    prove every rung in wanting..=n { rung_amount(poll, top, rung) > amount } by {
      top_rung_is_above(poll, rung, amount)
    }

    range_list_join(0, wanting, n + 1)
    count_join(
      range_list(0, wanting),
      range_list(wanting, n + 1),
      rung => rung_amount(poll, top, rung) > amount,
    )
    prove range_list(wanting, n + 1).count(rung => rung_amount(poll, top, rung) > amount)
      == n + 1 - wanting
  }
}

proof fn top_rung_is_above(poll: Poll, rung: Int, amount: Int) {
  require rung >= 0 and poll.fund * rung > poll.proposals.size * amount
  claim rung_amount(poll, full_height(poll), rung) > amount
}

proof fn wants_more_somewhere(proposal: [Cents], top: [Cents]) {
  require proposal.size == top.size and proposal.sum() > top.sum()
  claim range_list(0, top.size).sum(cause => Int(given(proposal, cause) > given(top, cause))) >= 1

  sum_by_position(proposal)
  sum_by_position(top)
  if every cause in range_list(0, top.size) { given(proposal, cause) <= given(top, cause) } {
    sum_le(range_list(0, top.size), i => given(proposal, i), i => given(top, i))
  }
}

// If the medians fell short at the top, each of the n members would want more for some cause. But
// then, by `top_median_covers`, the causes would have n nths of the fund between them.
proof fn top_reaches_fund(poll: Poll, top: [Cents]) {
  require are_medians(poll, full_height(poll), top)
  claim top.sum() >= poll.fund

  if top.sum() >= poll.fund { return }
  (n, causes) = (poll.proposals.size, range_list(0, top.size))
  prove causes.sum(cause => wanting_more(poll, cause, given(top, cause))) >= n by {
    prove every proposal in poll.proposals {
      causes.sum(cause => Int(given(proposal, cause) > given(top, cause))) >= 1
    } by {
      wants_more_somewhere(proposal, top)
    }

    sum_by_rows_or_columns(
      poll.proposals,
      causes,
      (proposal, cause) => Int(given(proposal, cause) > given(top, cause)),
      proposal => causes.sum(cause => Int(given(proposal, cause) > given(top, cause))),
      cause => wanting_more(poll, cause, given(top, cause)),
    )
  }

  prove every cause in causes {
    poll.fund * wanting_more(poll, cause, given(top, cause)) <= n * given(top, cause)
  } by {
    top_median_covers(poll, cause, given(top, cause))
  }

  sum_le(
    causes,
    cause => poll.fund * wanting_more(poll, cause, given(top, cause)),
    cause => n * given(top, cause),
  )
  sum_scaled(
    causes,
    poll.fund,
    cause => wanting_more(poll, cause, given(top, cause)),
    cause => poll.fund * wanting_more(poll, cause, given(top, cause)),
  )
  sum_scaled(causes, n, cause => given(top, cause), cause => n * given(top, cause))
  sum_by_position(top)
}

// ## Whole divisions

pub proof fn same_if_never_more(a: [Cents], b: [Cents]) {
  require a.size == b.size and every i in 0..a.size { a[i] <= b[i] }
  claim a.sum() <= b.sum()
  claim if a.sum() == b.sum() { a == b }

  if a.size > 0 { same_if_never_more(a[1..], b[1..]) }
}

proof fn agreement_is_kept(poll: Poll, awarded: [Cents]) {
  require awarded.size == poll.cause_count and awarded.sum() == poll.fund
  require every cause in 0..awarded.size {
    any proposal in poll.proposals { awarded[cause] <= proposal[cause] }
  }

  claim if every proposal in poll.proposals { proposal == poll.proposals[0] } {
    awarded == poll.proposals[0]
  }

  if every proposal in poll.proposals { proposal == poll.proposals[0] } {
    same_if_never_more(awarded, poll.proposals[0])
  }
}
