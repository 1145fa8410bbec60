import random
import ./poll { Sketch, Weights, WideSketch, is_fairly_rounded, poll_of }

test "one member can't take the fund for a cause that four others passed over" {
  // The phantoms stop at 0, 0, 100, 300, 500 and 700.
  halves: Division = [500, 500, 0]
  expect final_medians(poll_of([halves, halves, halves, halves, [0, 0, 1000]])) == [500, 500, 0]
}

test "plain medians that fall short are lifted to the fund" {
  // The plain medians are 300, 300 and 0. The phantoms stop at 0, 300, 600 and 900.
  expect final_medians(poll_of([[600, 300, 0], [300, 600, 0], [0, 0, 900]])) == [300, 300, 300]
}

test "members who each back one cause share the fund by their numbers" {
  expect final_medians(poll_of([[800, 0, 0], [800, 0, 0], [800, 0, 0], [0, 0, 800]]))
    == [600, 0, 200]
}

test "an odd cent goes to the cause that's nearest to it, and in a tie to the earliest" {
  expect final_medians(poll_of([[100, 0], [0, 100], [0, 100]])) == [33, 67]
  expect final_medians(poll_of([[0, 100, 0, 0], [0, 0, 100, 0], [0, 0, 0, 100]])) == [0, 34, 33, 33]
}

test "the smallest fund and the largest are both divided" {
  expect final_medians(poll_of([[0, 1], [0, 1], [1, 0]])) == [0, 1]
  most = 100_000_000_000
  expect final_medians(poll_of([[most, 0], [most, 0], [0, most]]))
    == [66_666_666_667, 33_333_333_333]
}

// The method as it's published, in real numbers. Keep this apart from the code that it checks.
fn exact_final_medians(poll: Poll) -> List<F64> {
  var low = 0.0, high = 1.0
  for _ in 0..50 {
    time = (low + high) / 2.0
    if exact_medians(poll, time).sum() < F64(poll.fund) { low = time } else { high = time }
  }

  exact_medians(poll, high)
}

fn exact_medians(poll: Poll, time: F64) -> List<F64> {
  n = poll.proposals.size
  List.filled_by(poll.cause_count, cause => {
    var amounts = poll.proposals.map(proposal => F64(proposal[cause]))
    for k in 0..=n {
      amounts.push(F64(poll.fund) * max(time - F64(k) / F64(n), 0.0))
    }

    amounts.sort_with((a, b) => a < b)
    amounts[n]
  })
}

test "each median is the exact method's, fairly rounded to a cent" (
  small: Sketch,
  wide: WideSketch,
) {
  for poll in [small.poll(), wide.poll()] {
    (found, exact) = (final_medians(poll), exact_final_medians(poll))
    expect found.sum() == poll.fund
    for cause, cents in found { expect (F64(cents) - exact[cause]).abs() < 0.99999 }
    expect is_fairly_rounded(found, exact)
  }
}

test "the order of the proposals makes no difference" (small: Sketch, wide: WideSketch) {
  for poll in [small.poll(), wide.poll()] {
    expect final_medians(poll) == final_medians(poll_of(poll.proposals.sorted()))
  }
}

fn distance(a: Division, b: Division) -> Int {
  List.filled_by(a.size, cause => (a[cause] - b[cause]).abs()).sum()
}

// Whether the first member would get closer to what they want by sending this in its place.
fn pays_off(bluff: Division, honest: Poll) -> Bool {
  wanted = honest.proposals[0]
  var proposals = copy honest.proposals
  proposals[0] = bluff
  distance(final_medians(poll_of(proposals)), wanted) < distance(final_medians(honest), wanted)
}

test "nobody brings the medians closer to what they want by proposing something else" (
  small: Sketch,
  bluff: Weights,
  wide: WideSketch,
) {
  expect not pays_off(small.division(bluff), small.poll())
  var rng = random.stream(wide.seed, 1)
  expect not pays_off(wide.division(edit rng), wide.poll())
}
