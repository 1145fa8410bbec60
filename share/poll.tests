// Polls for the tests of phantoms and averages.
import decimal
import random { Rng }

// A poll whose fund and causes are those of its first proposal.
pub fn poll_of(proposals: List<Division>) -> Poll {
  Poll { fund: proposals[0].sum(), cause_count: proposals[0].size, proposals }
}

// Small weights make ties and zeros common.
pub type Weight = Int where 0 <= it <= 6
pub type Weights = [Weight; 5]
pub type SmallFund = Int where 1 <= it <= 300
pub type CauseCount = Int where 2 <= it <= 5

// Any values of these make a valid poll, so tests can generate them.
pub data Sketch { fund: SmallFund, cause_count: CauseCount, first: Weights, rest: List<Weights> }

pub fn Sketch.division(self, weights: Weights) -> Division {
  var used = weights[..@cause_count].map(weight => Int(weight))
  if used.sum() == 0 { used[0] = 1 }
  (decimal.split_by_weights(@fund, used) else never).map(share => Cents(share))
}

pub fn Sketch.poll(self) -> Poll {
  var proposals = @rest.map(weights => @division(weights))
  proposals.insert(0, @division(@first))
  poll_of(proposals)
}

pub type AnyFund = Int where 1 <= it <= 100_000_000_000
pub type AnyCauseCount = Int where 2 <= it <= 40
pub type MemberCount = Int where 1 <= it <= 30

// A poll with any fund and causes that a round may have. Its proposals are drawn from the seed.
pub data WideSketch { fund: AnyFund, cause_count: AnyCauseCount, members: MemberCount, seed: u32 }

// Some members back a few causes equally, and some weigh every cause to the cent.
pub fn WideSketch.division(self, edit rng: Rng) -> Division {
  heaviest = [1, 6, 1_000_000_000_000][rng.below(3)]
  var weights = List.filled(@cause_count, 0)
  for _ in 0..=rng.below(2 * @cause_count) {
    weights[rng.below(@cause_count)] = 1 + rng.below(heaviest)
  }

  (decimal.split_by_weights(@fund, weights) else never).map(share => Cents(share))
}

pub fn WideSketch.poll(self) -> Poll {
  var rng = random.new(@seed)
  poll_of(List.filled_by(@members, _ => @division(edit rng)))
}

// Whether the odd cents went to the causes that came nearest to them, and in a tie to the earliest.
// Two causes tie when rounding has favored one by a whole cent more than the other. Those that
// don't tie are at least a nth of a cent from that, which is far more than an F64's error here.
pub fn is_fairly_rounded(rounded: Division, exact: [F64]) -> Bool {
  gains = List.filled_by(rounded.size, cause => F64(rounded[cause]) - exact[cause])
  for cause, gain in gains {
    if gains[..cause].any(earlier => gain - earlier > 0.999) { return false }
    if gains[cause..].any(later => gain - later > 1.001) { return false }
  }

  true
}

test is_fairly_rounded {
  [0, 1], [0.4, 0.6] => true
  [1, 0], [0.4, 0.6] => false
  [1, 0], [0.5, 0.5] => true
  [0, 1], [0.5, 0.5] => false
}

expect divides([70, 0, 30], 100, 3)
expect not divides([70, 0, 29], 100, 3)
expect not divides([70, 0, 31], 100, 3)
expect not divides([70, 30], 100, 3)
