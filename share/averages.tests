import ./poll { Sketch, poll_of }

expect averages(poll_of([[600, 300, 0], [300, 600, 0], [0, 0, 900]])) == [300, 300, 300]

// The exact averages are 33⅓ and 66⅔.
expect averages(poll_of([[100, 0], [0, 100], [0, 100]])) == [33, 67]

test "the averages total the fund, and each is within a cent of the exact one" (sketch: Sketch) {
  poll = sketch.poll()
  expect averages(poll).sum() == poll.fund
  for cause, average in averages(poll) {
    total = poll.proposals.sum(proposal => proposal[cause])
    expect (average * poll.proposals.size - total).abs() < poll.proposals.size
  }
}
