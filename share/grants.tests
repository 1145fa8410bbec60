import decimal
import random { Rng }
import ./money { Grant }
import ./poll { AnyCauseCount, AnyFund, CauseCount, SmallFund }
import ./terms { GrantCents }

// The fund is $1,000, and the medians are in dollars.
fn awards_for(medians: [Int], smallest_grant: Grant?, limits: [Grant?] = []) -> Division {
  terms = Terms(1000, smallest_grant, List.filled_by(medians.size, at => limits.get(at) else none))
  awards(terms, medians.map(dollars => Cents(dollars * 100)))
}

test "a cause that's too small is dropped, and the others share its money by their medians" {
  expect awards_for([450, 300, 200, 50], 200) == [473_68, 315_79, 210_53, 0]
  expect awards_for([450, 300, 200, 50], none) == [450_00, 300_00, 200_00, 50_00]
}

test "of two that tie the later is dropped first, which may lift the earlier just enough" {
  expect awards_for([600, 200, 200], 250) == [750_00, 250_00, 0]
  expect awards_for([600, 200, 200], 250.01) == [1000_00, 0, 0]
}

test "it's the exact share that's compared, and not the one that it rounds to" {
  expect awards_for([450, 300, 200, 50], 210.52) == [473_68, 315_79, 210_53, 0]
  expect awards_for([450, 300, 200, 50], 210.53) == [600_00, 400_00, 0, 0]
}

test "a small cause stays if the others couldn't take the whole fund" {
  expect awards_for([400, 300, 250, 50], 300, limits: [400, 400]) == [400_00, 327_27, 272_73, 0]
  expect awards_for([400, 350, 250], 300, limits: [500, 499.99]) == [400_00, 350_00, 250_00]
  expect awards_for([400, 350, 250], 300, limits: [500, 500]) == [500_00, 500_00, 0]

  // The last cause has room, but it isn't in.
  expect awards_for([400, 350, 250, 0], 300, limits: [400, 400]) == [400_00, 350_00, 250_00, 0]
}

test "a cause that had to be kept can be lifted to the smallest grant by a later drop" {
  expect awards_for([500, 260, 240], 300, limits: [600, 300]) == [600_00, 0, 400_00]
}

// README.md gives this example.
test "passing money on can lift an award above every proposal, and reward a bluff" {
  terms = Terms(1000, 200, [none, none, none, none])
  others: List<Division> = [
    [500_00, 300_00, 200_00, 0],
    [500_00, 300_00, 200_00, 0],
    [400_00, 300_00, 0, 300_00],
    [400_00, 600_00, 0, 0],
  ]
  (honest, bluff): (Division, Division) = ([500_00, 500_00, 0, 0], [0, 0, 0, 1000_00])
  expect awards(terms, phantoms.final_medians(poll.poll_of(others + [honest])))
    == [473_68, 315_79, 210_53, 0]
  expect awards(terms, phantoms.final_medians(poll.poll_of(others + [bluff])))
    == [571_43, 428_57, 0, 0]
}

// ## A plain model of rules 13 and 15 in NOTES.md. Keep it apart from the code that it checks.

// Each share is a fraction of cents, and they all have this denominator.
data Exact { numerators: List<i128>, denominator: i128 }

fn exact_shares(terms: Terms, medians: Division, still_in: List<Int>) -> Exact {
  var at_limit = List<Int>()
  loop {
    others = still_in.filter(cause => not at_limit.has(cause))
    rest = i128(terms.fund - at_limit.sum(cause => terms.limits[cause]))
    denominator = i128(others.sum(cause => medians[cause]))
    numerators = List.filled_by(medians.size, cause => {
      if at_limit.has(cause) { return denominator * terms.limits[cause] }
      if others.has(cause) { rest * medians[cause] } else { i128(0) }
    })

    passing = others.filter(cause => numerators[cause] > denominator * terms.limits[cause])
    if passing.is_empty() { return Exact { numerators, denominator } }
    at_limit.extend(passing)
  }
}

fn model_awards(terms: Terms, medians: Division) -> Division {
  causes = List.filled_by(medians.size, cause => Int(cause))
  var still_in = causes.filter(cause => medians[cause] > 0)
  for cause in still_in.reversed().sorted_by(it => medians[it]) {
    exact = exact_shares(terms, medians, still_in)
    others = still_in.filter(other => other != cause)
    if exact.numerators[cause] >= exact.denominator * terms.smallest_grant { continue }
    if others.sum(other => terms.limits[other]) >= terms.fund { still_in = others }
  }

  Exact { numerators, denominator } = exact_shares(terms, medians, still_in)
  var awarded = numerators.map(numerator => Cents(numerator / denominator))
  nearest_first = causes.sorted_by(cause => -(numerators[cause] % denominator))
  for cause in nearest_first[..terms.fund - awarded.sum()] { awarded[cause] += 1 }
  awarded
}

// Small weights make ties common. Most limits are a little above their medians, and the smallest
// grant is near an even share, so that both matter.
fn drawn_round(fund: Cents, cause_count: Int, edit rng: Rng) -> (Terms, Division) {
  heaviest = [3, 7, 1_000_000][rng.below(3)]
  var weights = List.filled_by(cause_count, _ => rng.below(heaviest))
  weights[rng.below(cause_count)] += 1
  medians = (decimal.split_by_weights(fund, weights) else never).map(share => Cents(share))
  smallest_grant = 1 + rng.below(min(2 * fund / cause_count + 1, fund))
  slack = 1 + fund / cause_count / (1 + rng.below(4))
  limits = medians.map(median => {
    near = max(median, smallest_grant) + rng.below(slack)
    GrantCents(if rng.below(cause_count + 1) == 0 { fund } else { min(near, fund) })
  })

  (Terms { fund, smallest_grant, limits }, medians)
}

test "the awards are the plain model's" (
  small: (SmallFund, CauseCount),
  wide: (AnyFund, AnyCauseCount),
  seed: u32,
) {
  var rng = random.new(seed)
  for (fund, cause_count) in List.filled(30, (Int(small.0), Int(small.1)))
      + [(Int(wide.0), Int(wide.1))] {
    (terms, medians) = drawn_round(fund, cause_count, edit rng)
    expect awards(terms, medians) == model_awards(terms, medians)
  }
}
