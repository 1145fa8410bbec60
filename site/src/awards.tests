import ../../src/plan { Cause }

test "a result from before medians were saved shows its awards, with nothing dropped" {
  causes = [Cause { id: 1, name: "A" }, Cause { id: 2, name: "B" }]
  earlier = Plan { title: "Earlier", fund: 1000, causes }
  outcome = Outcome {
    closed_at: Moment.epoch(),
    awards: [950_00, 50_00],
    averages: [900_00, 100_00],
  }

  expect spreadsheet(earlier, rows(earlier, outcome, none)).lines()[1..]
    == ["A,950.00,900.00,USD,,950.00,", "B,50.00,100.00,USD,,50.00,"]
}
