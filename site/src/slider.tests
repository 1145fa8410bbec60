// The fund is $25, and the first cause's limit is $10.
fn small_terms(whole_amounts: Bool) -> Terms {
  Terms(25, none, [10, none], whole_amounts: whole_amounts)
}

test "a slider stops at its limit and at what's available, and rounds down to a whole amount" {
  (to_the_cent, whole) = (small_terms(false), small_terms(true))
  expect amount_at(to_the_cent, 1, 50, 25_00) == 12_50 and amount_at(whole, 1, 50, 25_00) == 12_00
  expect amount_at(to_the_cent, 0, 50, 25_00) == 10_00
  expect amount_at(to_the_cent, 1, 50, 7_99) == 7_99 and amount_at(whole, 1, 50, 7_99) == 7_00
}

test "a slider stays where it was put, until its amount is another" {
  expect position(small_terms(true), 2_00, 9) == 9
  expect position(small_terms(false), 2_00, 9) == 8
  expect position(small_terms(false), 2_13, 0) == 9
  expect position(small_terms(true), 30_00, 9) == 100
}
