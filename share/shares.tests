import ./money { Grant }

fn split(weights: Division, limits: [Grant?]) -> Division {
  Shares(Terms(1000, none, limits), weights).to_the_cent()
}

test split {
  [1, 1, 1], [none, none, none]   => [333_34, 333_33, 333_33]
  [1, 1, 1], [200, none, none]    => [200_00, 400_00, 400_00]

  // The odd cent doesn't take the first cause past its limit.
  [1, 1, 1], [333.33, none, none] => [333_33, 333_34, 333_33]

  // The first only passes its limit once it has some of the last one's excess.
  [1, 1, 1], [350, none, 100]     => [350_00, 550_00, 100_00]

  // A cause with no weight takes none of the excess.
  [1, 1, 0], [200, none, none]    => [200_00, 800_00, 0]
  [1, 1, 0], [200, 300, none]     => [200_00, 300_00, 0]
  [1, 1, 0], [200, 800, none]     => [200_00, 800_00, 0]
  [0, 0, 0], [none, none, none]   => [0, 0, 0]
}
