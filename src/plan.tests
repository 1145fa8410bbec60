// The plan that most tests use, which has $900 for three causes.
pub fn spring_plan() -> Plan {
  Plan {
    title: "Spring giving",
    fund: 900,
    causes: [
      Cause { id: 1, name: "Food bank", description: "Groceries for forty families." },
      Cause { id: 2, name: "Library" },
      Cause { id: 3, name: "River trust" },
    ],
  }
}

fn are_both_allowed(first: Str, second: Str) -> Bool {
  plan = Plan {
    ..spring_plan(),
    causes: [Cause { id: 1, name: first }, Cause { id: 2, name: second }],
  }

  plan.check_causes_differ() catch _ { return false }
  true
}

expect not are_both_allowed("Food bank", "Food  bank")
