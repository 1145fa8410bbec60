// Why splitting the fund by the causes' totals gives their averages.
part of averages

proof fn totals_add_up(poll: Poll, totals: [Int]) {
  require totals.size == poll.cause_count
  require every cause in 0..totals.size { totals[cause] == total_for(poll, cause) }
  claim totals.sum() == poll.proposals.size * poll.fund

  causes = range_list(0, totals.size)
  prove totals.sum() == causes.sum(cause => total_for(poll, cause))
  prove every proposal in poll.proposals {
    causes.sum(cause => given(proposal, cause)) == poll.fund
  } by {
    sum_by_position(proposal)
  }

  sum_by_rows_or_columns(
    poll.proposals,
    causes,
    (proposal, cause) => given(proposal, cause),
    _ => poll.fund,
    cause => total_for(poll, cause),
  )
}

proof fn fund_cancels_out(fund: Int, n: Int, share: Int, total: Int) {
  require fund > 0 and n > 0 and (share * (n * fund) - fund * total).abs() < n * fund
  claim (share * n - total).abs() < n
}
