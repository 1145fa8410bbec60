import random
import ./poll { AnyCauseCount }

test to_dollars {
  [473_68, 315_79, 210_53, 0] => [474_00, 316_00, 210_00, 0]
  [400_00, 327_27, 272_73, 0] => [400_00, 327_00, 273_00, 0]
  [450_00, 300_00, 250_00]    => [450_00, 300_00, 250_00]

  // A tie goes to the cause that's listed first, and not to the larger.
  [500_50, 500_50]            => [501_00, 500_00]
  [0, 1_50, 998_50]           => [0, 2_00, 998_00]

  // An award of under a dollar can go either way.
  [999_60, 40]                => [1000_00, 0]
  [33, 34, 33]                => [0, 1_00, 0]
  [999_999_999_99, 1]         => [1_000_000_000_00, 0]
}

// ## A plain model of rule 15 in NOTES.md. Keep it apart from the code that it checks.

fn model_dollars(awards: Division) -> Division {
  var rounded = awards.map(cents => Cents(cents - cents % 100))
  causes = List.filled_by(awards.size, cause => Int(cause))
  nearest_first = causes.sorted_by(cause => (100 - awards[cause] % 100, cause))
  for cause in nearest_first[..(awards.sum() - rounded.sum()) / 100] { rounded[cause] += 100 }
  rounded
}

test "the rounded awards are the plain model's" (cause_count: AnyCauseCount, seed: u32) {
  var rng = random.new(seed)

  // Quarters make ties common.
  for (step, steps) in [(25, 12), (1, 300), (25, 99_000_000), (1, 2_400_000_000)] {
    var awards = List.filled_by(cause_count, _ => Cents(step * rng.below(steps)))
    awards[rng.below(cause_count)] += 100 - awards.sum() % 100
    expect to_dollars(awards) == model_dollars(awards)
  }
}
