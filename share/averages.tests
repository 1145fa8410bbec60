import ./poll { Sketch, WideSketch, is_fairly_rounded, poll_of }

expect averages(poll_of([[600, 300, 0], [300, 600, 0], [0, 0, 900]])) == [300, 300, 300]

// The exact averages are 33⅓ and 66⅔.
expect averages(poll_of([[100, 0], [0, 100], [0, 100]])) == [33, 67]

test "in a tie, an odd cent goes to the cause that's listed first" {
  expect averages(poll_of([[0, 100, 0, 0], [0, 0, 100, 0], [0, 0, 0, 100]])) == [0, 34, 33, 33]

  // The exact averages are 10⅔, 30⅔ and 58⅔, so it isn't the largest that wins, or the smallest.
  expect averages(poll_of([[10, 30, 60], [10, 30, 60], [12, 32, 56]])) == [11, 31, 58]
  expect averages(poll_of([[60, 30, 10], [60, 30, 10], [56, 32, 12]])) == [59, 31, 10]
}

test "the odd cents go to the averages that came nearest to them" (
  small: Sketch,
  wide: WideSketch,
) {
  for poll in [small.poll(), wide.poll()] {
    exact = List.filled_by(poll.cause_count, cause => {
      F64(poll.proposals.sum(proposal => proposal[cause])) / F64(poll.proposals.size)
    })

    expect is_fairly_rounded(averages(poll), exact)
  }
}

test "the averages total the fund, and each is within a cent of the exact one" (
  small: Sketch,
  wide: WideSketch,
) {
  for poll in [small.poll(), wide.poll()] {
    expect averages(poll).sum() == poll.fund
    for cause, average in averages(poll) {
      total = poll.proposals.sum(proposal => proposal[cause])
      expect (average * poll.proposals.size - total).abs() < poll.proposals.size
    }
  }
}
